/* With wide or enlarged text, Take up drops to a row of its own. */
.tray {
  display: flex;
  flex-wrap: wrap;
  gap: 0.3rem;
}

button {
  display: grid;
  flex: auto;
  grid-template-columns: auto auto;
  gap: 0.1rem 0.4rem;
  place-content: center;
  height: auto;
  padding: 0.35rem 0.25rem;
  background: var(--paper);
  box-shadow: inset 0 0 0 1px light-dark(#dbcfb2, #333a5e);
}

button[aria-pressed="true"] { box-shadow: inset 0 0 0 2px var(--primary); }
b { grid-column: span 2; font-size: 0.85rem; }
.take-up { grid-template-columns: auto; justify-items: center; }
.take-up b { grid-column: auto; }

/* On a phone it goes at the top of the panel. */
@media (width < 760px), (height < 500px) {
  .tray { order: -2; }
}
