# Roots Across the Gorge

A patient game of steering, inspired by the living bridges that Khasi and Jaintia communities grow in
Meghalaya. Each year you lead one fig root out over a river. It droops, the monsoon takes what hangs
low, and the rest thickens into support for the next root. When the whole village has crossed, night
falls, and the bridge is shown with every strand colored by its age.

**To play,** press a glowing bud, and hold the pointer where the tip should go. The root grows only
while you hold, and dots show where it's heading. The arrow keys steer too, 1 to 4 choose a bud, and
`?` opens the help. There are three gorges. The game and your best times are saved in the browser.

    stet run --watch    # serves the page
    stet test           # runs the tests, of which the page's need Chromium
    stet prove          # proves the claims
    stet release        # writes the site to site/dist

It's written in Stet, whose pages are experimental. It has been tried only in Chromium.

## The rules that it keeps

A root is a row of *knots*, a quarter of a meter apart. A *join* is recorded between each knot and
the next, and wherever two roots fuse.

| Proved | Only tested |
|-|-|
| **Every living root stays connected to a tree,** through recorded joins between living knots. | That the only knots counted as on a tree are at its buds, and that joined knots are close together. |
| **Villagers take the strongest continuous path.** If living knots link the banks, a path is found, and no other could bear a kilogram more. | Which knots are in a bank, and that the shorter of two equal paths is taken. |
| **Nobody steps on a knot that's too weak for them,** and nobody is kept waiting by a path that would bear them. | How much each knot bears, and that the walkers are drawn along their path. |
| **Each season adds exactly one year to every strand,** and growing a root ages none of them. | That the page ends a season just once, through double clicks, reloads and a second tab. |
| A flood takes every knot that it reaches, and none that still has a dry way to a tree. It brings none back to life. | How high each flood is. |
| The tip is joined, within its last meter, to every older root that it presses on. | What counts as pressing, and how the tip turns and sags. |

The proofs are about calls that return. That the searches end, and that nothing panics, is only
tested. Page tests read back the figures, the messages and pixels of the canvas, and a scripted
player finishes each gorge. Nothing checks how the notes sound, or the reduced-motion setting.

## What the brief left open

- A season is one root of up to 18 m, from one of four buds. It ends early in a bank, the river or
  the trees, or when you say so. You can also let a year pass with no root.
- Then the flood comes, the roots age, and whoever the bridge now bears crosses, in that order.
- A root holds up a tip better each year, and fully once it's four years old.
- A knot bears 3 kg for each year of its own age, and of each other root that's fused to it within a
  meter. A path is as strong as its weakest knot. Each villager is weighed alone, even if two set out
  in the same year.
- A path starts and ends in a bank, where ladders reach any hold on a cliff. Nobody climbs to a bough.
- A piece that's cut off from both trees dies, even if it has rooted in a bank.
- A gorge's floods are the same in every game, so that times can be compared.
- Later roots are drawn winding a little around the line that they were led along, so that they hide
  each other less. The rules use the line itself.
- There's one saved game, which all tabs share. One that has a living root with no tree is refused.

## The code

All of it is in site/src.

- **The rules** have no vars or views: `gorge`, `network`, `bridge`, `tip`, `strength`, `route`,
  `villagers` and `game`. `Game.end_season` states most of what's proved.
- **The state** is in `play`, `steering` and `records`. `interlude` and `footpath` time the monsoon
  and the crossings, and `words` has what's said about them.
- **The views** start at `app`. `stage` has the canvases, and `picture` draws a frame from art/.

The page uses Stet's look, dialogs, shortcuts and icons. It leaves extra/data_table, since the
villagers are a short list in a fixed order, and toasts, since a season's news belongs in the status
line and would otherwise cover the picture. The arrow keys bypass the shortcuts widget, because they
act for as long as they're held.
