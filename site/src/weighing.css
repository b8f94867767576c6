.weighing { display: grid; gap: .375rem; margin: 0 }
.bar-label { display: flex; justify-content: space-between; align-items: baseline; gap: 1rem }
.bar-label strong { font-size: 1.375rem; font-variant-numeric: tabular-nums }
.bar { position: relative; display: flex; height: 2.25rem; margin-bottom: .625rem; overflow: hidden; border-radius: 6px; background: var(--muted); print-color-adjust: exact }
.segment { flex: none; background: var(--series-color) }
.comparison { font-size: 1.25rem; font-weight: 700 }
.compact { gap: .125rem; font-size: .875rem }
.compact .bar { height: 1rem; margin-bottom: .25rem; border-radius: 4px }
.compact .bar-label strong { font-size: 1rem }

/* The part of the repairs that's above the value is hatched. */
.excess {
  position: absolute;
  inset-block: 0;
  inset-inline-end: 0;
  border-inline-start: 3px solid var(--foreground);
  background: repeating-linear-gradient(135deg, #8f1d0e99 0 4px, transparent 4px 10px);
}

@media (prefers-reduced-motion: no-preference) {
  .segment, .excess { transition: width .2s }
}
