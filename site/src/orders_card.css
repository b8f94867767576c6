/* On a phone each row is a card, whose buttons would go beside its title. A table ignores these. */
.orders :global(td):has(.row) { order: 9; flex: 0 0 100%; margin: .75rem 0 .25rem }
