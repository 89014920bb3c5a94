.chart {
  display: grid;
  grid-template-columns: fit-content(30%) minmax(0, 1fr);
  gap: 0.4rem 1.25rem;
}

.scale { grid-column: 2 }
.lane { display: grid; grid-column: 1 / -1; grid-template-columns: subgrid; align-items: center }
.lane:not(.used) + .used { margin-top: 1rem }
.track { height: 1.6rem; color: var(--background) }

.licensed :global(.bar) { background: var(--primary-text) }
.unlicensed :global(.bar) { background: var(--uncleared) }
.used :global(.bar) { background: var(--muted-foreground) }

/* Two timecodes and their padding are about 11.3rem wide, and part of one is no use. */
.track :global(.bar) { container-type: inline-size }

@container (max-width: 11.5rem) {
  .timecode { display: none }
}
