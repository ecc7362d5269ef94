.help { width: 48rem }
.columns { --column-width: 15rem; --gap: 1.5rem; margin-block: 1rem }
h2 { outline: none }
b { color: var(--gold) }
