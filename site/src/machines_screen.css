.share { display: inline-flex; align-items: center; gap: .625rem; color: var(--tone-color); font-weight: 600; white-space: nowrap }
.track { display: flex; width: min(7rem, 14vw); height: .5rem; overflow: hidden; border-radius: 1rem; background: var(--border) }
.track span { background: var(--tone-color) }
