.verdict {
  --ink: var(--uncleared);
  display: flex;
  flex-wrap: wrap;
  align-items: center;
  gap: 1rem 2rem;
  padding: 1.25rem 1.5rem;
  border: 1px solid color-mix(in srgb, var(--ink) 30%, transparent);
  border-radius: var(--radius);
  background: color-mix(in srgb, var(--ink) 6%, var(--background));
}

.verdict.is-cleared { --ink: var(--cleared) }
.verdict > div { flex: 1 1 20rem }

h2 { font-size: 1.75rem }
h2 small { margin-left: 0.3rem; font-size: 1rem; font-weight: 400 }
.asked { color: var(--muted-foreground) }
.finding { margin-top: 0.6rem; font-size: 1.05rem }
.finding strong { color: var(--ink) }

.stamp {
  padding: 0.35rem 0.9rem;
  border: 5px double;
  border-radius: 8px;
  color: var(--ink);
  font: 700 1.4rem var(--font-timecode);
  letter-spacing: 0.08em;
  text-transform: uppercase;
  rotate: -5deg;
}
