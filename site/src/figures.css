.figures {
  display: grid;
  grid-template-columns: 5rem 7rem 8.5rem 8.5rem;
  gap: 1px;
  margin: 0;
  border: 1px solid var(--foreground);
  background: var(--foreground);
}

/* There's always room for a note, so that the board doesn't jump when one comes during a drag. */
div { display: grid; grid-template-rows: auto auto 0.9rem; padding: 0.3rem 0.6rem; background: var(--background) }
dt { font-size: 0.72rem; font-weight: 400; color: var(--muted-foreground) }
dd { margin: 0; line-height: 1.25 }
dt + dd { font-size: 1.15rem; font-weight: 700 }
dd + dd { font-size: 0.72rem }

@media (width < 40rem) {
  .figures { grid-template-columns: 1fr 1fr; width: 100% }
}
