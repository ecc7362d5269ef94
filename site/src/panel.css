aside { display: flex; flex-direction: column; gap: 1rem; padding-top: 0.6rem }
section { border-top: 1px solid var(--line); padding-top: 0.8rem }
h2 { margin-bottom: 0.5rem; font-size: 1.3rem }
ul { margin: 0; padding: 0; list-style: none }

.figures { display: grid; grid-template-columns: 1fr 1fr; gap: 0.5rem; margin: 0 }
.figures dt { font-size: 0.8rem; color: var(--muted-foreground) }
.figures dd { margin: 0; font: 1.7rem var(--font-heading); color: var(--gold) }

.villagers li { display: flex; align-items: center; gap: 0.7rem; margin: 0; padding: 0.25rem 0; line-height: 1.25 }
.villagers div { flex: 1 }
.villagers small { display: block; color: var(--muted-foreground) }
.villagers .needs { font-style: italic; color: var(--cream) }
.villagers b { font-weight: 500; font-variant-numeric: tabular-nums }
.dot { width: 0.85rem; height: 0.85rem; border: 2px solid; border-radius: 50% }
.across .dot { background: currentColor }
.across b { color: #b5d97a }
.walking b { color: var(--gold) }
