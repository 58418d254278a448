.files { overflow-wrap: anywhere }
.attach { padding: .5rem; border: 1px dashed var(--line); border-radius: var(--radius) }
