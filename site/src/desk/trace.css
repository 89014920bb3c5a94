.inspector {
  display: grid;
  gap: 0.6rem;
  padding: 0.75rem 1rem;
  border-radius: var(--radius);
  background: var(--muted);
}

.lineage {
  display: flex;
  flex-wrap: wrap;
  gap: 0.5rem 2.75rem;
  margin: 0;
  padding: 0;
  list-style: none;
}

.lineage li { position: relative; display: grid; margin: 0 }
.lineage strong { font-size: 1.1rem }

.lineage li:not(:last-child)::after {
  content: "→";
  position: absolute;
  right: -1.9rem;
  bottom: 0.2rem;
  color: var(--muted-foreground);
}

.frame-licenses {
  display: flex;
  flex-wrap: wrap;
  align-items: center;
  gap: 0.25rem 0.5rem;
  min-height: 1.75rem;
}

.several { font-weight: 600 }
