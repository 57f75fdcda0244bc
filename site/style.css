@import "stet/look";

@palette { color: #e9b949; gray: neutral }

:root {
  color-scheme: dark;
  --gold: #e9b949;
  --soft: #b4c4bd;
  --font-size: 15px;
  --font-heading: "Iowan Old Style", Palatino, "Palatino Linotype", Georgia, serif;
}

body { margin: 0; background: #12292a; }

main {
  display: grid;
  grid-template-columns: minmax(0, 1fr) 22rem;
  min-height: 100dvh;
  color: #f1ead8;
}

.stage {
  display: flex;
  flex-direction: column;
  justify-content: center;
  padding: 0.75rem 1rem;
  background: radial-gradient(ellipse at 50% 50%, #2d5a54, #14302f 85%);
}

.stage .table { width: min(100%, max(20rem, (100dvh - 8.5rem) * 170 / 134)); margin-inline: auto; }

aside {
  display: flex;
  flex-direction: column;
  justify-content: center;
  gap: 1rem;
  padding: 1rem 1.5rem;
  background: #0f2122;
}

h1 { margin: 0; font-size: 2rem; }
aside header p { margin: 0.25rem 0 0; color: var(--soft); line-height: 1.4; }

/* The result takes up the same room as the controls, so the buttons below stay where they are. */
.setup { display: grid; gap: 0.75rem; min-height: 21rem; }

.sheet-bar { display: flex; align-items: center; justify-content: center; gap: 0.5rem; }
.sheet-bar hgroup { width: min(18rem, 70%); margin: 0; text-align: center; }
.sheet-bar h2 { margin: 0; font: 700 1.4rem / 1.2 var(--font-heading); }
.sheet-bar p { margin: 0; color: var(--soft); }

aside footer { display: flex; justify-content: space-between; }
aside footer [aria-pressed]:not(:hover) { background: none; }

button:not(.primary, .ghost, .plain) { border-color: transparent; background: #24403f; color: #f1ead8; }
button:not(.primary, .ghost, .plain, [aria-disabled="true"]):hover { background: #315553; }

/* At the foot of the window, a message would cover Throw or the report. Stet's notices, such as that
   of a failed save, go at the very top, and the toasts below them. */
#notices { inset: 0.4rem 2rem auto auto; width: 18rem; margin: 0; padding: 0 0.4rem 0 0.75rem; }
#notices p { gap: 0.5rem; margin: 0.4rem 0; font-size: 0.85rem; line-height: 1.3; }
#notices button { min-height: 2.25rem; padding-inline: 0.5rem; text-decoration: none; }
.toasts { --toasts-inset: var(--toasts-top, 0.5rem) 0.5rem auto auto; }

/* Stet would pad the page, to make room for its notices at the foot. */
body:has(#notices > *) { --toasts-top: 4rem; padding: 0; }

dialog { background: #152c2d; color: #f1ead8; }
dialog header { display: flex; align-items: center; justify-content: space-between; gap: 1rem; }
dialog h2 { margin: 0; font: 700 1.6rem var(--font-heading); }

/* On a phone the title goes below the controls. If they still don't fit, they scroll under the table. */
@media (max-width: 47rem) and (orientation: portrait), (max-width: 35rem) {
  main { display: flex; flex-direction: column; background: #0f2122; }
  aside { display: contents; }
  aside > * { margin: 0.4rem 1rem; }
  aside > header { order: 2; text-align: center; }
  aside > header p { display: none; }
  h1 { font-size: 1.25rem; }
  .stage { padding: 0.4rem 0.25rem; font-size: 0.85rem; }
  .stage .table { width: min(100%, 60dvh); }
  .sheet-bar h2 { font-size: 1.1rem; }
  .setup { gap: 0; min-height: 14.8rem; }
  aside > footer { order: 1; }

  /* It lies over the sheet's name, between the arrows. */
  #notices { inset-inline: 0; width: min(18rem, 70%); margin-inline: auto; }

  @media (min-height: 40rem) {
    .stage { position: sticky; top: 0; z-index: 1; }
  }
}
