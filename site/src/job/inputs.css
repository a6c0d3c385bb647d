.field { display: inline-flex; align-items: center; gap: 0.3rem }
label { min-width: 0; margin: 0 }
label :global(input) { width: 100% }

.hours { position: relative; display: flex }
.hours :global(input) { width: 4.8rem }
.arrows { position: absolute; inset: 2px 2px 2px auto; display: none; grid-template-rows: 1fr 1fr }
.arrows button { min-height: 0; padding-inline: 0.15rem; color: var(--muted-foreground); line-height: 0 }

@media (pointer: fine) { .hours:is(:hover, :focus-within) .arrows { display: grid } }
