@import "stet/look";

@palette { color: #e9b949; gray: neutral }

:root {
  color-scheme: dark;
  --font-heading: "Iowan Old Style", Palatino, "Palatino Linotype", Georgia, serif;
}

body { margin: 0; background: #12292a; }

main {
  display: grid;
  grid-template-columns: minmax(0, 1fr) 22rem;
  min-height: 100dvh;
  color: #f1ead8;
}

.stage {
  display: flex;
  flex-direction: column;
  justify-content: center;
  padding: 0.75rem 1rem;
  background: radial-gradient(ellipse at 50% 50%, #2d5a54, #14302f 85%);
}

.stage .table { width: min(100%, max(20rem, (100dvh - 9rem) * 170 / 134)); margin-inline: auto; }

aside {
  display: flex;
  flex-direction: column;
  justify-content: center;
  gap: 1rem;
  padding: 1rem 1.5rem;
  background: #0f2122;
}

h1 { margin: 0; font-size: 1.7rem; }
