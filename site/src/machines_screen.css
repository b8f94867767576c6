.share { display: inline-flex; align-items: center; gap: .625rem; color: var(--tone-color); font-weight: 600 }
.track { display: flex; width: 7rem; height: .5rem; overflow: hidden; border-radius: 1rem; background: var(--border) }
.track span { background: var(--tone-color) }
