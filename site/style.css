@import "stet/look";

@palette { color: #a5d84a; gray: warm }

:root {
  --font-heading: "Iowan Old Style", "Palatino Linotype", Palatino, Georgia, serif;
  --radius: 0.75rem;
  --cream: #fbf1d7;
  --straw: #d9c29a;
  --lime: #c8ee62;
  --ember: #ffa184;
  --ink: #17290c;
}

body { margin: 0; background: #1a0f0a; color: var(--cream) }
main { position: relative }

button { border: 1px solid #fbf1d72e; background: #fbf1d714; color: var(--cream) }
button:hover:enabled { background: #fbf1d72a }
button.primary { border-color: transparent; background: var(--lime); color: var(--ink); font-weight: 700 }
button.primary:hover:enabled { background: #dcf98a }
