/* The reels' colors keep clear of green, amber and red, which have meanings of their own. */
.tone-0 { --tone: #7fa8d1 }
.tone-1 { --tone: #b9a888 }
.tone-2 { --tone: #a79bd6 }
.tone-3 { --tone: #6fb9c4 }
.tone-4 { --tone: #c79cc4 }
.tone-5 { --tone: #98a5b0 }

.strip {
  --holes: repeating-linear-gradient(90deg, transparent 0 5px, #f4efe6 5px 11px, transparent 11px 14px);
  position: relative;
  height: 4.25rem;
  border-radius: 3px;
  background: var(--holes) 0 4px / 100% 5px no-repeat,
    var(--holes) 0 calc(100% - 4px) / 100% 5px no-repeat, var(--film);
}

.diagram { isolation: isolate; print-color-adjust: exact }
.shot { background: var(--tone) }
.strip .shot { inset-block: 13px; box-shadow: inset -1px 0 var(--film); color: #1b1815 }

/* A frame's other pictures are a band below its first one's code. */
.strip .shot.is-under { top: 62%; box-shadow: 0 -1px var(--film) }

/* A reel's code that doesn't fit wraps out of sight, below an empty first line. */
.strip .shot { flex-wrap: wrap }
.strip .shot::before { content: ""; height: 100% }

.strip .gap {
  inset-block: 13px;
  min-width: 3px;
  background: repeating-linear-gradient(135deg, #c93a27 0 6px, #e0604c 6px 9px);
}

/* A stretch's number is drawn only if it clears its neighbors'. */
.room {
  position: absolute;
  z-index: 2;
  inset-block: 0;
  display: grid;
  place-content: center;
  max-width: 1.4rem;
  translate: -50%;
  container: room / inline-size;
  pointer-events: none;
}

.room.is-long { max-width: 2rem }

.room .gap-number {
  min-height: 0;
  padding: 0;
  background: white;
  color: #a82b1b;
  pointer-events: auto;
}

@container room (max-width: 1.35rem) {
  .room .gap-number { display: none }
}

@container room (max-width: 1.95rem) {
  .is-long .gap-number { display: none }
}

/* The browser's slider lies unseen over the strip, and gives the playhead its drag and its keys. */
input {
  position: absolute;
  inset: 0;
  width: 100%;
  height: 100%;
  margin: 0;
  opacity: 0;
  cursor: ew-resize;
  appearance: none;
}

input::-webkit-slider-thumb { width: 1px; height: 4rem; border: 0; appearance: none }
input::-moz-range-thumb { width: 1px; height: 4rem; border: 0 }
.strip:has(input:focus-visible) { outline: 2px solid var(--ring); outline-offset: 2px }

.playhead {
  position: absolute;
  inset-block: 0;
  width: 2px;
  margin-left: -1px;
  background: var(--foreground);
  pointer-events: none;
}

.strip .playhead { background: white; box-shadow: 0 0 0 1px #0008 }

.strip .playhead::before {
  content: "";
  position: absolute;
  top: -7px;
  left: -6px;
  border: 7px solid transparent;
  border-top-color: var(--foreground);
}

.lenders { position: relative; display: grid; gap: 4px; padding-top: 6px }
.lenders .shot { opacity: 0.35 }
.lenders .is-gap { background: var(--uncleared); opacity: 0.6 }
.lane { position: relative; z-index: 1; height: 1.4rem }

.loan {
  border: 1px solid var(--muted-foreground);
  border-radius: 4px;
  background: var(--background);
}

svg { display: block; width: 100%; height: 4.5rem }
.ribbon { fill: var(--tone); opacity: 0.35 }
.ribbon.is-gap { fill: var(--uncleared); opacity: 0.6 }

.thread {
  fill: none;
  stroke: var(--foreground);
  stroke-width: 2;
  vector-effect: non-scaling-stroke;
}

.reels {
  display: grid;
  grid-auto-flow: column;
  grid-auto-columns: minmax(0, 1fr);
  margin: 0;
  padding: 0;
  list-style: none;
}

/* The margins match `reel_x` in trace_layout.stet. */
.reels li {
  margin: 0 5%;
  padding-top: 0.3rem;
  border-top: 9px solid var(--tone);
  border-radius: 2px;
  font-size: 0.8rem;
}

.reels li > * { display: block; overflow: hidden; text-overflow: ellipsis; white-space: nowrap }
.reels span { color: var(--muted-foreground) }

/* With very many reels there's no room for their names, and the playhead's readout has them. */
.reels li { container-type: inline-size }

@container (max-width: 1.75rem) {
  .reels li > * { display: none }
}
