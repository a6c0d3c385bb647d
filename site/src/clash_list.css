ol { margin: 0; padding: 0; list-style: none }

.clash {
  display: grid;
  grid-template-columns: auto minmax(0, 1fr);
  gap: 0.1rem 0.65rem;
  align-items: baseline;
  margin: 0;
  padding-block: 0.6rem;
  border-bottom: var(--hairline);
  overflow-wrap: anywhere;
}

.clash p { margin: 0 }
.remedy { grid-column: 2; min-height: 1.35rem }
.remedy button { text-align: start; white-space: normal }
.remedy button:has(+ span) { margin-inline-end: 0.4rem }

.all-clear { display: flex; align-items: center; gap: 0.5rem; padding-block: 1rem; color: var(--success) }
