.passage { display: grid; flex: 1; min-width: 0; gap: 0 2rem; align-items: center }
.sources { padding-left: 1rem; border-left: 2px solid var(--border) }

@media (min-width: 64rem) {
  .passage { grid-template-columns: 13rem minmax(0, 2fr) minmax(0, 4fr) }
  .layer { grid-column: 2 }
}
