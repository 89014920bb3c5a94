.summary { display: flex; flex-flow: row wrap; align-items: end; gap: 1rem 2.5rem; max-width: none }
.summary > label { flex: 1 1 16rem }
.stats { display: flex; gap: 2.5rem; margin: 0 }
.stats dd { font-size: 1.25rem; white-space: nowrap }
select { width: 100%; max-width: 26rem }
.summary > button { align-self: end }
