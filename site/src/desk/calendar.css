.calendar { display: grid; gap: 0.6rem }
.ruler { height: 1rem }

.outlet p {
  display: flex;
  justify-content: space-between;
  align-items: baseline;
  gap: 1rem;
  margin-bottom: 0.2rem;
}

.outlet small { color: var(--muted-foreground); text-align: end }
.open { border-radius: 3px; background: var(--cleared) }
.wanted { inset-block: -3px; border: 2px solid var(--foreground); border-radius: 4px }
