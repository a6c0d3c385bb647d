.field { display: inline-flex; align-items: center; gap: 0.3rem }
select { width: auto }
select:first-child { min-width: 0 }
input[type="number"] { width: 4.8rem }
label { min-width: 0; margin: 0 }
label input { width: 100% }
