@import "stet/look";

@palette { color: #1f5673; gray: warm; buttons: ink }

:root {
  --font-heading: "Iowan Old Style", "Palatino Linotype", Georgia, "Liberation Serif", serif;
  --font-timecode: ui-monospace, "SF Mono", Menlo, Consolas, "Liberation Mono", monospace;
  --radius: 6px;

  /* Green, amber and red always mean cleared, partly cleared and not cleared. */
  --cleared: light-dark(#26734d, #63c492);
  --partly: light-dark(#e9b949, #d9a93c);
  --uncleared: light-dark(#bb3423, #ff8573);
  --film: light-dark(#26221f, #060505);
}

h1 { font-size: 2rem }
h2 { font-size: 1.35rem }
h1, h2, td { overflow-wrap: anywhere }

.brand { font-family: var(--font-heading); font-size: 1.15rem }

.timecode {
  font-family: var(--font-timecode);
  font-size: 0.93em;
  white-space: nowrap;
}
