.quoted-model { margin: 0 }
.terms { display: grid; grid-template-columns: repeat(auto-fit, minmax(6.5rem, 1fr)); gap: .5rem 1rem; margin: 0 }
.terms dt { color: var(--muted-foreground); font-size: .875rem; font-weight: 400 }
.terms dd { margin: 0; font-weight: 600; font-variant-numeric: tabular-nums }
