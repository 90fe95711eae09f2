aside {
  display: grid;
  grid-row: span 2;
  gap: 0.75rem;
  align-content: start;
}

.forecast {
  display: grid;
  grid-template-columns: repeat(3, 1fr);
  gap: 0.4rem;
}

.forecast button {
  display: grid;
  grid-template-columns: auto auto;
  gap: 0.15rem 0.3rem;
  place-content: start center;
  height: auto;
  padding: 0.5rem 0.25rem;
  background: none;
  box-shadow: inset 0 0 0 1px light-dark(#dbcfb2, #333a5e);
  opacity: 1;
}

.forecast button[aria-pressed="true"] {
  background: var(--paper);
  box-shadow: inset 0 0 0 2px var(--primary);
}

.forecast b { grid-column: span 2; }
.earned { color: var(--gold); }
.vane { display: flex; }

.turn {
  display: grid;
  gap: 0.75rem;
  padding: 1rem;
  border-radius: 14px;
  background: var(--paper);
  box-shadow: 0 1px 3px rgb(60 40 10 / 0.15);
  outline: none;
}

/* The height is fixed so that the buttons below keep still while the player aims. */
.prospect {
  display: grid;
  align-items: center;
  min-height: 11rem;
}

dl {
  display: grid;
  grid-template-columns: auto 1fr;
  gap: 0.5rem;
  align-items: baseline;
}

dt { color: var(--muted-foreground); }
dd { margin: 0; text-align: end; }
dd small { display: block; }

.hint {
  display: grid;
  gap: 0.5rem;
  justify-items: center;
  color: var(--muted-foreground);
  text-align: center;
}

.hint .tent { width: 6rem; }

.held { display: flex; align-items: start; justify-content: space-between; }
.gain { font-size: 1.3rem; }

.queue h3 {
  color: var(--muted-foreground);
  font: inherit;
}

.queue ol {
  display: grid;
  grid-template-columns: repeat(5, minmax(0, 1fr));
  gap: 0.3rem;
  margin: 0.4rem 0 0;
  padding: 0;
  font-size: 0.8rem;
}

.queue li { display: grid; margin: 0; justify-items: center; }
.queue .tent { width: min(3.2rem, 100%); }

/* A phone shows only the top of the panel along with the field, so the buttons come first. */
@media (width < 760px), (height < 500px) {
  .turn { order: -1; }
  .prospect, .link { order: 1; }
}
