.figures {
  display: grid;
  grid-template-columns: 5rem 7rem 8.5rem 8.5rem;
  gap: 1px;
  margin: 0;
  border: 1px solid var(--foreground);
  background: var(--foreground);
}

div { padding: 0.3rem 0.6rem; background: var(--background) }
dt { font-size: 0.72rem; font-weight: 400; color: var(--muted-foreground) }
dd { margin: 0; font-size: 1.15rem; font-weight: 700; line-height: 1.25 }

@media (width < 40rem) {
  .figures { grid-template-columns: 1fr 1fr; width: 100% }
}
