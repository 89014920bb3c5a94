@import "stet/look";

@palette { color: #1f5673; gray: warm; buttons: ink }

:root {
  --font-heading: "Iowan Old Style", "Palatino Linotype", Georgia, "Liberation Serif", serif;
  --font-timecode: ui-monospace, "SF Mono", Menlo, Consolas, "Liberation Mono", monospace;
  --radius: 6px;

  /* Green, amber and red always mean cleared, partly cleared and not cleared. */
  --cleared: light-dark(#26734d, #63c492);
  --partly: light-dark(#e9b949, #d9a93c);
  --uncleared: light-dark(#bb3423, #ff8573);
  --film: light-dark(#26221f, #060505);
}

h1 { font-size: 2rem }
h2 { font-family: var(--font-heading); font-size: 1.45rem }
h1, h2, td { overflow-wrap: anywhere }

.brand { font-family: var(--font-heading); font-size: clamp(0.95rem, 4vw, 1.15rem); line-height: 1 }

.timecode {
  font-family: var(--font-timecode);
  font-size: 0.93em;
  overflow-wrap: normal;
}

main.flow { max-width: 86rem }

@media screen and (min-width: 64rem) {
  .shell > header { padding-inline: max(2.5rem, 50% - 40.5rem) }
}

/* On a tablet, the bar has room for the links' words but not for their icons too. */
@media (min-width: 48rem) and (max-width: 62rem) {
  .shell > header nav svg { display: none }
  .shell > header .wide-only { display: none }
}

.section-head { margin: 0; display: flex; flex-wrap: wrap; align-items: end; gap: 0.5rem }
.section-head hgroup { flex: 1 1 18rem }

/* A cell or a row whose details go under its first line. */
.lines small { color: var(--muted-foreground) }
.lines { display: grid; gap: 0.1rem; padding-block: 0.3rem; justify-items: start }

.gap-number {
  display: inline-grid;
  place-items: center;
  min-width: 1.3rem;
  height: 1.3rem;
  border-radius: 1rem;
  background: var(--uncleared);
  color: var(--background);
  font-size: 0.75rem;
  font-weight: 700;
  print-color-adjust: exact;
}

/* Timelines. A bar keeps a sliver of width, so that even a single frame or day can be seen. */
.bar {
  position: absolute;
  inset-block: 0;
  display: flex;
  align-items: center;
  min-width: 2px;
  overflow: hidden;
  font-size: 0.75rem;
  print-color-adjust: exact;
}

.bar > span {
  padding-inline: 0.4rem;
  overflow: hidden;
  text-overflow: ellipsis;
  white-space: nowrap;
}

.ruler {
  position: relative;
  height: 1.5rem;
  color: var(--muted-foreground);
  font: 0.72rem var(--font-timecode);
}

.ruler > span { position: absolute; translate: -50% }
.ruler > .at-start { translate: 0 }
.ruler > .at-end { translate: -100% }
.ruler.has-long-labels { container: ruler / inline-size }

@container ruler (max-width: 28rem) {
  .ruler > span:nth-child(even) { display: none }
}

.track { position: relative; height: 0.8rem; border-radius: 3px; background: var(--muted) }
.charts { --column-width: 19rem; --gap: 2.5rem; align-items: start }
.charts > .stack { --gap: 0.75rem }

/* Forms. */
.pair {
  display: grid;
  grid-template-columns: repeat(2, minmax(0, 1fr));
  gap: 0.75rem;
  align-items: start;
}

.field-and-button {
  display: grid;
  grid-template-columns: minmax(0, 1fr) auto;
  gap: 0.75rem;
  align-items: end;
}

@media (min-width: 56rem) {
  dialog:has(.halves) { width: 52rem; max-width: none }
  .halves { grid-template-columns: repeat(2, minmax(0, 1fr)) }
}

.halves { display: grid; gap: 1rem 2.5rem; align-items: start }

@media print {
  header button, td button { display: none }
}
