.gorges { display: grid; grid-template-columns: repeat(auto-fit, minmax(7.5rem, 1fr)); gap: 0.6rem; margin-block: 1rem }
.gorges button { flex-direction: column; justify-content: start; gap: 0.2rem; height: auto; padding: 1rem 0.4rem }
b { font: 1.15rem var(--font-heading); color: var(--cream) }
small { color: var(--muted-foreground) }
em { margin-top: 0.4rem; font-style: normal; color: var(--gold) }
.earlier { font-size: 0.8rem; white-space: normal; color: var(--muted-foreground) }
.earlier span { white-space: nowrap }
