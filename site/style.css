@import "stet/look";

@palette { color: #17635a; gray: warm }

:root {
  --radius: 10px;
  --font-heading: "Iowan Old Style", Charter, Georgia, serif;
  --paper: light-dark(#f6f3ec, #151412);
  --sheet: light-dark(#fff, #201e1b);
  --money: light-dark(#17635a, #5fc7b6);
  --harm: light-dark(#b42318, #ff9a8d);
  --caution: light-dark(#935400, #f0b65a);
  --joint: light-dark(#6741b8, #bda5f7);
}

html, body { background: var(--paper) }

.panel {
  background: var(--sheet);
  border: 1px solid var(--border);
  border-radius: 14px;
}

h2, h3, p { margin: 0 }
h2 { font-family: var(--font-heading); font-size: 1.25rem }
