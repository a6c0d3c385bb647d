/* It looks like the fields around it. */
.time {
  justify-content: space-between;
  height: auto;
  border: 1px solid var(--input);
  background: none;
  font-weight: inherit;
  text-align: start;
  white-space: normal;
}

.time span { display: inline-flex; flex: none; align-items: center; gap: 0.3rem; font-size: 0.8rem }
