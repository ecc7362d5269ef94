@import "stet/look";

@palette { color: #7dbb7a }

:root {
  --font-heading: "Iowan Old Style", "Palatino Linotype", Palatino, Georgia, "Liberation Serif", serif;
  --radius: 8px;
  --forest: #0e1a17;
  --panel: #162622;
  --line: #2a3d37;
  --cream: #f1e8cf;
  --gold: #f0c869;
}

body, main { background: var(--forest) }
h1, h2, p { margin: 0 }
h1, h2 { color: var(--cream); font-family: var(--font-heading); font-weight: 500; letter-spacing: 0 }

h1 small { margin-left: 0.5rem; font-size: 1.05rem; font-style: italic; white-space: nowrap }
dialog { width: 32rem }
dialog h2 { margin-bottom: 0.6rem; font-size: 1.5rem }

/* The picture is as large as it can be while the bar under it stays in the window. */
main {
  display: grid;
  grid-template-columns: minmax(0, max(40rem, (100dvh - 10.5rem) * 1200 / 760)) 15rem;
  justify-content: center;
  align-content: center;
  gap: 0.6rem 1.25rem;
  min-height: 100dvh;
  padding: 0.6rem 1.25rem 1rem;
}

main > header {
  grid-column: 1 / -1;
  display: flex;
  flex-wrap: wrap;
  align-items: center;
  justify-content: space-between;
  gap: 0.4rem 1rem;
}

.scene { display: grid; grid-template-columns: minmax(0, 1fr); align-self: start; overflow: hidden; border-radius: 12px; background: var(--panel) }
.stage { grid-area: 1 / 1; display: grid; grid-template-columns: 100%; justify-content: center }
.stage canvas { grid-area: 1 / 1; width: 100%; height: auto; touch-action: none; user-select: none; cursor: crosshair }

.season-bar { display: flex; flex-wrap: wrap; align-content: center; align-items: center; gap: 0.2rem 1.25rem; min-height: 5.5rem; padding: 0.5rem 1.1rem }
.season-bar h2 { min-width: 5.2rem; font-size: 1.6rem; white-space: nowrap }
.season-bar button { flex: none; min-width: 8.6rem }
.season-bar p { flex: 1; font-size: 1.02rem; line-height: 1.35; color: var(--cream) }
.season-bar .skip { min-width: 7.4rem }
.unsaved { order: 1; flex-basis: 100%; font-size: 0.9rem; font-weight: 600; line-height: 1.3; color: #ffb4a0 }
.growth { flex: none; width: 7.4rem; font-size: 0.8rem; font-variant-numeric: tabular-nums; color: var(--muted-foreground) }
.growth progress { width: 100% }

@media (max-width: 60rem) {
  main { grid-template-columns: minmax(0, 1fr); align-content: start; row-gap: 0.9rem }
}

/* An upright phone shows only the gorge and the two trees. The whole picture is 30 meters wide. */
@media (max-width: 40rem) {
  main { padding-inline: 0.9rem }
  h1 { font-size: 1.45rem }
  .scene { margin-inline: -0.9rem; border-radius: 0 }
  .stage { grid-template-columns: calc(100% * 30 / (var(--span) + 7.5)) }
  /* The finale looks 1.75 meters further east, where the village has gathered. */
  .stage.celebrating canvas { translate: calc(-100% * 1.75 / 30) }
  .season-bar { justify-content: space-between; gap: 0.5rem 0.4rem; padding: 0.7rem 0.9rem }
  .season-bar h2 { flex: 1; min-width: 0; font-size: 1.3rem }
  .season-bar p { order: 1; flex-basis: 100%; min-height: 2.7em }
}

/* On a phone that's on its side, the picture mustn't fill the window, or there's nowhere to scroll by. */
@media (max-height: 30rem) and (orientation: landscape) {
  .stage { grid-template-columns: min(100%, 85dvh * 1200 / 760) }
}
