# Roots Across the Gorge

A patient game of steering, inspired by the living bridges that Khasi and Jaintia communities grow in
Meghalaya. Each year you lead one fig root out over a river. It droops, the monsoon takes what hangs
low, and the rest thickens into support for the next root. The heavier villagers need a handrail, and
the heaviest needs hangers from the boughs too. When the whole village has crossed, night falls, and
the bridge is shown with every strand colored by its age.

**To play,** press a glowing bud, and hold the pointer where the tip should go. The root grows only
while you hold, and dots show where it's heading. The arrow keys steer too, and with Shift they show
the dots without growing. 1 to 4 choose a bud, and `?` opens the help. To prune a root, pick it in the
key of ages, and press "Cut this root". There are three gorges. The game and your best times are saved
in the browser.

    stet run --watch     # serves the page
    stet test            # runs the tests, of which the page's need Chromium
    stet test --scripts  # also restarts Chromium's graphics under the built page
    stet prove           # proves the claims
    stet release         # writes the site to site/dist

It's written in Stet, whose pages are experimental. It has been tried only in Chromium.

## The rules that it keeps

A root is a row of *knots*, a quarter of a meter apart. A *join* is recorded between each knot and
the next, and wherever two roots fuse.

Three gaps apply to every rule below.

- **What the page shows is only tested.** That's the picture, the kilograms or "No span", the
  percentages, the marks, the advice, the key and the finale. The proofs are of the rules behind them.
- **That the page saves each move is only tested,** and so is that an out-of-date tab doesn't save over
  a newer game. A move that isn't saved, even a cut, is undone by a reload. That can happen if the
  browser is killed, or its storage is full or blocked. That the page warns for as long as saves fail
  is only tested too.
- **Places and distances are mostly only tested:** where the buds and the cliff tops are, how a distance
  is measured, and that knots are a quarter of a meter apart. The proofs count a meter along a root as
  four knots, and fix each bank's edge only to within a meter.

| Proved | Only tested |
|-|-|
| **Every living root stays connected to a tree.** Recorded joins lead from each living knot to a bud, through living knots. | |
| **Villagers take the strongest continuous path.** If living wood links the banks, a path is found. No other bears more, and none that's as strong has fewer steps. | |
| **Nobody steps on a knot that's too weak for them,** and nobody is kept waiting by a path that would bear them. | That a walker's feet stay on the ground, a ladder or that path, all the way. |
| **There's never more weight on the roots than the chosen path bears.** Only that year's walkers set out, one at a time, while the others stay at their places. | That they go lightest first, and that those places are on the ground. |
| **Wood gets strength only from living wood that's fused to it and lies beside it.** Each knot's wood bears exactly what the formula under "What the brief left open" says. | |
| **No swaying knot bears over 60 kg without a living handrail tied to it, or over 100 kg without a living hanger too.** Each bears exactly what "Bracing" says, and never more than its wood does. Villagers go by those strengths. | |
| **A cut root never again bears a villager, lends strength, braces anything, or holds up or fuses with a tip.** All its knots are dead, and they stay dead through growing, seasons, and a save that's read back. For the tip, what's proved is that it can't press on them. | That a cut root makes no other difference to how a tip grows. That a save made after a cut isn't refused. |
| **Cutting passes no year, ages no root, and undoes no crossing.** It takes the whole root, and no other wood that still has a way to a tree. The page cuts only after a yes. | That it cuts the root that was asked about, and when the button is disabled. |
| The search behind "only needs time" is exact. It finds whether any path would bear more than a given weight, if every living root were old enough to brace. | That it's given the wood's real strength and what the bridge bears now, and that the advice follows its answer. |
| A game's time is set once, in the season when the last villager crosses. A game that was finished before bracing was added never gets one. | That the page keeps the best time, and leaves the old ones alone. |
| **Each season adds exactly one year to every root,** and growing a root ages none. No root is older than the game, or as old as another. Each villager crosses at most once, in turn. | That the page ends a season just once, through double clicks, held keys, reloads and a second tab. |
| A flood takes every knot that it reaches, and none that still has a dry way to a tree. It revives nothing, moves nothing, and stays under the cliff tops. The season's report lists just the knots that died. | How high each flood is. |
| A root starts at the bud that it's given, and gains a knot with each step until it ends. Older knots and joins stay as they were. | How the tip turns and sags, when a root ends, and that steering is the same from both sides. |
| A tip fuses with the older roots that it presses on, and with nothing else. The join is in the tip's last meter, and within 2 m of the pressed knot, along unbroken wood. It presses on every living older knot within 0.2 m, and on none beyond 0.4 m. | What counts as pressing between those distances. The proof is of one step (`Tip.grow`), and it's only tested that the game grows roots in no other way. |
| The path that's worked out for the panel never goes over this season's root. | That it's the path that the villagers last chose, even after a reload in mid-season. |
| Growing a step, cutting, ending a season, working out the panel's path and forecasting floods always finish. A flood and the search for a path can't crash. | That nothing else crashes. The other proofs say nothing about a call that does. |

**Checked at run time:** no join is longer than 0.4 m. Each is measured as it's made, and a longer one
would stop the move with an error. That has never happened in tests that steer at random. A saved game
is checked as it's read, and is refused if it contradicts itself or is over a billion years old. A
careful forgery would pass.

Page tests read back the figures, the messages and pixels of the canvas, with and without reduced
motion. They also check that the page tells of a refused save, that aiming with Shift changes nothing,
that a double click on a button grows no root, that the finale scrolls no window, and that no root is
picked while the key is hidden. A script in test/, which needs node, compares the picture before and
after Chromium restarts its graphics. A scripted player finishes each gorge, by the rules alone and
without the page. Generated games are saved and read back, and their wood and bracing are compared
with a plain count. Nothing checks how the notes sound. Speed is measured by hand: in Chromium, a
season of a 30-year game ends in up to about 0.25 s, braced or not, and a cut takes up to about 0.15 s.

## Bracing

- A knot *sways* if it's more than 2 m from both cliff tops, measured level. It then bears what its
  wood does, but at most 60 kg unless it's railed, and at most 100 kg unless it's railed and hung.
- It's *railed* if a living knot of any root, at least 3 years old, is from 0.75 to 1.5 m higher, at
  most 0.5 m to either side, and at most 16 joins away.
- It's *hung* if a living knot of a root from a bough, at least 3 years old, is at least 2 m above the
  cliff tops, and at most 24 joins away.
- Every limit includes its ends, and joins are counted through living knots of any age. Bracing is
  worked out after the flood and the ageing, so this season's root counts for nothing until then.
- A billionth of a unit is allowed at each limit, so that rounding can't put a knot outside it.
- The marks and the percentages are for the chosen path alone. A dashed band shows where a rail is
  missing, and a dashed bracket with arrows what isn't hung. Wood that's only too young has a solid
  line, and a clock if the stretch is a meter long.
- The status line says that a brace only needs time if that's so for every knot of the path that lacks
  it, or if the bridge would bear more, by any path, with all its living roots counted as old enough to
  brace. Their wood still counts at its real age. Otherwise it says how to grow one. Once a root has
  sprouted, the line is about its tip.
- The label points into the path's longest stretch that has no such brace, or if there's none, into
  the longest whose brace is too young.
- The village list gives a villager's needs until they're across.
- Best times count only games that were finished with bracing, even if they were begun before it.
  Older times are shown as "Before bracing", and never change. A gorge that has one doesn't say "Not
  bridged".

## Cutting

- A root that's picked in the key of ages can be cut, before this season's root sprouts or in the
  finale, but not during a monsoon or a crossing. The page asks first, and saves the game afterward.
- The whole root goes, from its bud on. It never again bears a villager, lends strength, braces
  anything, or holds up or fuses with a tip. Its bud can be used again.
- Wood of other roots that reached a tree only through it dies with it, as it would after a flood.
- Cutting passes no year, ages no root, and undoes no crossing or best time.
- A cut root stays in the save as dead wood, so cutting frees little room. If the browser can't save,
  the page says so, and a reload goes back to the last save, as with any other move.
- A pick is forgotten whenever the key is hidden, so the finale opens with every root bright unless
  one is being traced. While the key stays on show, its pick lasts through seasons and the finale,
  until a root sprouts or is cut.
- The colors of age run up to the oldest root that's left. Once all are cut, the page guides the next
  root as it does a game's first.
- If another tab changes the game while the question is open, the question goes, and nothing is cut.

## What the brief left open

- A season is one root of up to 18 m, from one of four buds. It ends early in a bank, the river or
  the trees, or when you say so. You can also let a year pass with no root.
- Then the flood comes, the roots age, and whoever the bridge now bears crosses, in that order.
- A root holds up a tip better each year, and fully once it's four years old.
- A knot's wood bears 3 kg for each year of its own age. Another root adds its years, once, if it's
  fused to the knot's root within a meter, and also has a living knot within 0.4 m in a straight
  line. Young and old help each other alike. A path is as strong as its weakest knot.
- A saved game's strengths are worked out afresh, but its crossings stand.
- Those who cross in one year go one at a time, lightest first. Each waits on the west bank until the
  one before has arrived. Skip ends the whole crossing.
- A path starts and ends in a bank, where ladders reach any hold on a cliff. Nobody climbs a trunk,
  but they follow roots at any slope, even straight up one that hangs, or over a bough.
- A game has no end. A bridge takes about 16 years, but it can be grown for ever. Tight weaving makes
  a save of 1.3 MB by year 60, and of 5 MB, about all that a browser keeps, by year 130. The page then
  says that it couldn't save, and seasons end slowly.
- A piece that's cut off from both trees dies, even if it has rooted in a bank.
- A gorge's floods are the same in every game, so that times can be compared.
- Later roots are drawn winding a little around the line that they were led along, so that they hide
  each other less. The rules, and all their distances, use the line itself.
- There's one saved game, which all tabs share. If its trees, banks, joins, ages, crossings or tip
  break the rules above, it's refused, and a new game starts. The status line says so until you grow a
  root, let a year pass or start a new bridge. Best times are kept.
- The game is saved when you let go, leave the page, cut a root or end a season. A tab that slept
  through another's saves drops its next move, and shows the newer game.
- From a failed save of the game or a best time until the next that works, "Not saved" stands by the
  year, and can't be dismissed. Play goes on, and that next save keeps everything. But if another tab
  has saved meanwhile, this one won't save over it, and keeps its warning until it's reloaded. Muting
  isn't a move, so if that can't be saved, there's only a notice.
- A double click on a button grows no root. After a click or a tap closes a dialog or the finale's
  card, a press on the picture that begins in the next half second does nothing, however long it's
  held. After one on any other button, that goes for a press within 40 pixels, since the picture can
  slide under the pointer.
- The up arrow alone lifts a root the way that it's already going. A shortcut acts once for each press.
- While Shift is down, held arrows only aim, and change nothing in the game or its save. Pressing it
  pauses a root, which saves it as letting go does. A held arrow always takes over from the pointer,
  so with Shift it pauses that too. Shift alone doesn't.
- What the bridge is shown to bear leaves out this season's root, until the season ends.
- The finale doesn't scroll the page, even if its card is below the window. "Keep growing" takes the
  focus all the same. On an upright phone, the picture slides east, to take in the whole village.
- If the browser restarts its graphics, the whole picture comes back without a reload.
- With reduced motion, the water, mist, birds, rain and lights keep still. Roots still grow, floods
  rise and villagers walk.

## Limits

- A browser that's killed can lose its last minute of saves.
- The question before a cut doesn't list other wood that will die.
- A reload after "Keep growing" shows the finale again, until a root sprouts or a year passes.
- A swipe on the picture, or an arrow key, steers the root and doesn't scroll.
- On a phone, you scroll between the key and the picture.
- A press takes the nearest bud, so keep holding as you move off it.

## The code

The page is all in site/src.

- **The rules** have no vars or views: `gorge`, `network`, `bridge`, `tip`, `strength`, `bracing`,
  `route`, `villagers` and `game`. `Game.end_season`, `Game.cut`, `cut_root_does_nothing`,
  `strength.of_knots` and the types `Bridge` and `Game` state most of what's proved.
- **The state** is in `play`, `steering`, `double_clicks` and `records`. `interlude` and `footpath`
  time the monsoon and the crossings, and `words` has what's said about them.
- **The views** start at `app`. `stage` has the canvases, and `picture` draws a frame from art/.

The page uses Stet's look, dialogs, shortcuts and icons. It leaves extra/data_table, since the
villagers are a short list in a fixed order, and toasts, since a season's news belongs in the status
line and would otherwise cover the picture. "Not saved" isn't a toast or a notice, since it has to stay.
The arrow keys bypass the shortcuts widget, because they act for as long as they're held.
