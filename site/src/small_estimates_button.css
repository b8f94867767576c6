.small-ones { --gap: .5rem; align-items: end }
.small-ones :global(.input) { width: 8rem }
