@import "stet/look";

@palette { color: #e9b949; gray: warm }

:root {
  color-scheme: dark;
  --font-heading: "Iowan Old Style", Palatino, "Palatino Linotype", Georgia, serif;
}

body {
  margin: 0;
  min-height: 100dvh;
  background: radial-gradient(ellipse at 35% 45%, #27504b, #12292a 80%);
}

/* The table keeps the canvas's shape, so that things can be placed on it by percentages. */
.table {
  position: relative;
  width: min(100%, 100dvh * 17 / 14);
  margin: auto;
}

.table canvas { display: block; width: 100%; height: auto; }
