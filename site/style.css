@import "stet/look";

@palette { color: #3d4fa8 }

:root {
  --font-heading: "Iowan Old Style", Charter, Georgia, "Liberation Serif", serif;
  --line: color-mix(in srgb, var(--input) 55%, transparent);

  /* Lost days are striped, so that they don't rest on color alone. */
  --lost: repeating-linear-gradient(135deg, var(--destructive) 0 4px, var(--destructive-soft) 4px 6px);
}

h1, h2, .alert { overflow-wrap: anywhere }
h1 { font-size: 2rem; letter-spacing: -.01em }
h2 { font-size: 1.25rem; letter-spacing: 0 }
h3 { font-family: var(--font-sans); font-size: 1em }
main > section { border-top: 1px solid var(--border); padding-top: 1.25rem }

/* Text that someone has typed keeps its line breaks. */
.written { white-space: pre-wrap; overflow-wrap: anywhere }

.sign-in { width: 100%; max-width: 24rem; margin-inline: auto }
.signed-out { visibility: hidden }
.sign-in-again { width: 26rem; border: 0; background: none; box-shadow: none }
.sign-in-again[open] { display: grid; gap: 1rem }
.sign-in-again > .row { order: -1 }
.sign-in-again::backdrop { background: var(--background) }
fieldset[name=code] { display: contents }

.form-dialog { width: 34rem }
.form-dialog [role=combobox] { width: 100% }
.field-pair { display: grid; grid-template-columns: 1fr 1fr; gap: 1rem }
.preview { display: grid; gap: .15rem; padding: .75rem 1rem; border-radius: var(--radius); background: var(--selected) }
.preview strong { font-size: 1.15em }

.squeezes { display: grid; grid-template-columns: repeat(auto-fit, minmax(min(28rem, 100%), 1fr)); gap: 1rem }
.squeezes:empty { display: none }
