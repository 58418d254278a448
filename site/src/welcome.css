.welcome { display: grid; grid-template-columns: repeat(auto-fit, minmax(min(26rem, 100%), 1fr)); min-height: 100dvh }
.pitch, .entry { display: grid; gap: 1rem; align-content: center; padding: clamp(1.5rem, 6vw, 5rem) }
.pitch > *, .entry > p { max-width: 26rem; margin: 0 }
.entry { justify-items: center }

.pitch { background: #232e68; color: white }
.pitch h1 { font-size: clamp(2rem, 3.4vw, 2.75rem) }
.pitch > p { color: #d3d9f7; font-size: 1.15rem }

ol { padding: 0; list-style: none }
li { position: relative; display: flex; justify-content: space-between; width: 80%; padding: .7rem 1rem; border-radius: var(--radius); background: #3d4fa8 }
li:nth-child(2) { margin: 2.25rem 10% 0 }
li:nth-child(3) { margin: 2.25rem 0 0 20%; background: white; color: #232e68 }
small { position: absolute; bottom: 100%; left: -1rem; display: flex; align-items: center; gap: .4rem; height: 2.25rem; color: #d3d9f7 }
