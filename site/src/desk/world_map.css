.map {
  display: grid;
  grid-template-columns: 1fr 1fr 0.4fr repeat(6, 1fr) 0.4fr repeat(3, 1fr);
  gap: 3px;
}

.tile {
  display: grid;
  place-items: center;
  min-width: 0;
  min-height: 0;
  aspect-ratio: 1;
  padding: 0;
  border-radius: 4px;
  font-size: 0.72rem;
  font-weight: 600;
}

.tile:hover { filter: brightness(1.12) }
.tile[aria-pressed="true"] { box-shadow: 0 0 0 2px var(--foreground) }

.tile, .swatch { print-color-adjust: exact }
.is-cleared { background: var(--cleared); color: var(--background) }
.is-partly { background: var(--partly); color: #2b2105 }

.is-uncleared {
  background: color-mix(in srgb, var(--uncleared) 13%, var(--muted));
  color: var(--muted-foreground);
}

.legend {
  display: flex;
  flex-wrap: wrap;
  gap: 0.25rem 1rem;
  margin: 0;
  padding: 0;
  font-size: 0.8rem;
  list-style: none;
}

.legend li { display: flex; align-items: center; gap: 0.4rem; margin: 0 }
.swatch { width: 0.8rem; height: 0.8rem; border-radius: 3px }
