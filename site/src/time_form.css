h2 { overflow-wrap: anywhere }
.lists { display: inline-flex; align-items: center; gap: 0.3rem }
select { width: auto }
select:first-child { min-width: 0 }
