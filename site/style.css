@import "stet/look";

@palette { color: #c8502e; gray: warm }

:root {
  --font-heading: "Iowan Old Style", "Palatino Linotype", Palatino, Georgia, serif;
  --font-size: 15px;
  --radius: 10px;
  --paper: light-dark(#fffcf3, #1e2442);
  --background: light-dark(#f5edd9, #10142a);
  --card: var(--paper);
  --popover: var(--paper);
  --secondary: light-dark(#f3ecda, #151a34);
  --gold: light-dark(#b87700, #ffd166);
}

/* The field is as large as it can be without going off the bottom of the window. */
main {
  display: grid;
  grid-template-columns: minmax(0, max(28rem, calc((100svh - 7.75rem) * 344 / 244))) 19rem;
  grid-template-rows: auto auto 1fr;
  gap: 0.75rem 1.25rem;
  justify-content: center;
  align-content: start;
  min-height: 100svh;
  padding: 0.75rem 1.25rem 2.5rem;
  background-color: var(--background);
  outline: none;
}

main > header {
  display: flex;
  flex-wrap: wrap;
  grid-column: 1 / -1;
  gap: 0.25rem 1rem;
  align-items: center;
  justify-content: space-between;
}

h1 { font-size: 1.9rem; line-height: 1.1; }
h2 { font-family: var(--font-heading); font-size: 1.5rem; }

.toolbar { display: flex; flex-wrap: wrap; align-items: center; }
.toolbar output { margin-inline-end: 0.75rem; font-size: 1.3rem; font-weight: bold; }

#field {
  display: block;
  width: 100%;
  aspect-ratio: 344 / 244;
  border-radius: 14px;
  background: #5c8f4c;
}

#field.aiming { cursor: crosshair; touch-action: pinch-zoom; }
#field:focus-visible { outline: 2px solid light-dark(#3d6b35, #4a538a); outline-offset: 0; }

.buttons { display: flex; gap: 0.5rem; }
.buttons > * { flex: 1; }

.stars { color: var(--gold); font-size: 1.2rem; letter-spacing: 0.05em; }
.sleep-snug { color: light-dark(#23753d, #7fdc9a); }
.sleep-flapping { color: light-dark(#9a5f00, #ffc35c); }
.sleep-flattened { color: light-dark(#c0271c, #ff8d80); }

@media (width < 760px) {
  main { grid-template-columns: minmax(0, 1fr); grid-template-rows: none; padding-inline: 0.5rem; }
  h1 { font-size: 1.5rem; }

  /* The table's cards reach a little way past its edges. */
  .guest-book { padding-inline: 0.75rem; }
}

/* On a phone held sideways, a swipe on the field would drag the tent. So the panel is beside it, to
   swipe on, and the field stays in sight meanwhile. */
@media (orientation: landscape) and (500px <= width < 760px), (width >= 760px) and (height < 500px) {
  main {
    grid-template-columns: minmax(0, calc((100svh - 4.25rem) * 344 / 244)) clamp(16rem, 38vw, 21rem);
    gap: 0.5rem 0.75rem;
    padding: 0.25rem 0.5rem 2.5rem;
  }

  h1 { font-size: 1.1rem; }
  main > header p { display: none; }
  #field { position: sticky; top: 0.5rem; }
  main > aside { grid-row: auto; }
  .legend { grid-column: 1 / -1; }
  .guest-book { padding-inline: 0.75rem; }
}

.tally { display: grid; grid-template-columns: 1fr auto; gap: 0.35rem 1rem; }
.tally dd { margin: 0; font-weight: bold; text-align: end; }

.finale { padding-top: 0.75rem; border-top: 1px solid #3a4168; }
.finale h2 { color: var(--gold); }

.overheard { margin: 0.5rem 1rem 0; }
.aside-note { margin-inline: 1rem; }

.overheard blockquote {
  margin: 0 0 0.3rem;
  padding: 0;
  border: none;
  color: inherit;
  font: italic 1.3rem / 1.3 var(--font-heading);
}

.guest-book { grid-column: 1 / -1; min-width: 0; }
.guest-book h2 { margin-block: 2rem 0.5rem; }
