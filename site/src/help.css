.help { width: 48rem }
.columns { --column-width: 15rem; --gap: 1.5rem; margin-block: 1rem }
h2 { outline: none }
b { color: var(--gold) }

svg { align-self: start; width: 100%; max-width: 24rem; height: auto; border-radius: var(--radius); background: #35574e; fill: none; stroke-linecap: round }
text { fill: var(--cream); font-size: 12px; text-anchor: middle }
.land { fill: #1b2a22 }
.wood { stroke: #8a6848 }
.rail, .hanger { stroke: #e0bd85; stroke-width: 3 }
.band { fill: rgb(255 246 205 / 0.24); stroke: rgb(255 246 205); stroke-dasharray: 3 }
.bracket { stroke: rgb(170 225 255); stroke-dasharray: 3 }
.arrows { fill: rgb(170 225 255) }
