section:focus-visible { outline: 2px solid var(--ring); outline-offset: 4px }
h2 { overflow-wrap: anywhere }
.names, .line { display: grid; align-items: center; border-bottom: var(--hairline) }
.names { grid-template-columns: repeat(auto-fit, minmax(9rem, 1fr)); gap: 0.6rem; padding-block: 0.6rem }
.line { grid-template-columns: 6.6rem 16rem auto 1fr; gap: 0.3rem 0.6rem; padding-block: 0.35rem }
.continued { grid-column: 2; justify-self: start }
.days { display: flex; gap: 0.4rem }
.tick { display: flex; flex-wrap: nowrap; align-items: center; gap: 0.4rem; min-height: 2rem; margin: 0 }
.hint { grid-column: 2 / -1; font-size: 0.8rem }
.outcome { grid-column: -2; font-size: 0.8rem; text-align: end }
.outcome:not(.wrong) { color: var(--muted-foreground) }

@media (width < 40rem) {
  .line { grid-template-columns: minmax(0, 1fr) auto }
  .line > b, .days, .hint, .outcome { grid-column: 1 / -1 }
  .continued { grid-column: 1 }
}
