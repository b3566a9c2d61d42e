@import "stet/look";

@palette { color: #b8402a; gray: warm }

:root {
  color-scheme: light;
  --font-heading: Georgia, "Iowan Old Style", "Palatino Linotype", serif;
  --radius: 10px;
  --paper: #fdf6e3;
  --ink: #33291f;
  --faint-ink: #6a5a45;
  --rule: #e3d4b0;
  --gold: #c98a06;
}

body {
  margin: 0;
  background: #3c7440;
  color: var(--ink);
}

main:focus, #playfield:focus {
  outline: none;
}

#playfield {
  position: fixed;
  inset: 0;
  width: 100%;
  height: 100%;
  cursor: crosshair;
  touch-action: none;
}

#playfield.pinched {
  touch-action: auto;
}

.paper {
  border-radius: 16px;
  background: var(--paper);
  color: var(--ink);
  box-shadow: 0 6px 24px rgb(20 40 24 / 0.3);
}

small {
  color: var(--faint-ink);
}

h1, h2, p {
  margin: 0;
}
