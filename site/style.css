@import "stet/look";

@palette { color: #e6b450; gray: warm }

:root {
  --font-heading: "Iowan Old Style", "Palatino Linotype", Palatino, Georgia, serif;
  --straw: #e6c069;
  --cream: #f6ead2;
  --faint: #b9a58a;
  --alarm: #ff8573;
  --water: #6cc4d8;
  --leaf: #9fd48a;
  --earth: #1b1411;
  --panel: #2a201a;
  --edge: #46372c;
}

body { background: var(--earth); color: var(--cream) }
canvas { display: block; width: 100%; height: auto }
