# Roots Across the Gorge

This is a patient game of steering, inspired by the living bridges that Khasi and Jaintia communities
grow in Meghalaya. Each year you lead one fig root out over a river. It droops, the monsoon takes what
hangs low, and the rest thickens into support for the next root. Your aim is to get six villagers
across in as few years as you can, at each of three gorges. A bridge takes about 16 years.

## Starting and playing

The game is a web page, written in Stet, whose pages are experimental. It has been tried only in
Chromium. Run this in the project's folder, and open the address that it prints:

    stet run --watch

Press one of the four glowing buds, and hold the pointer where the tip should go. The root grows only
while you hold, and dots show where it's heading. The arrow keys steer too, 1 to 4 choose a bud, and
`?` opens the help, which lists the other keys. Your game and best times are saved in the browser.

A first season at Orange Brook, where the game opens, goes like this:

1. Hold the right arrow. A root sprouts from the foot of the west tree, and the line under the picture
   says "Hold to grow, and let go to think. Aim a little high, since the root will sag."
2. Keep holding. After two seconds it says "It droops, as a first root must. Next year’s can lean on
   it."
3. After about six seconds the season ends: "The root trails in the river. The flood rises 2.0 m, and
   takes 2.3 m of root." Let go.
4. Year 2 begins once the monsoon is over. The panel still says "No span", so lead the next root along
   the first, and it will reach further.

## The rules

A root is a row of *knots*, a quarter of a meter apart. A *join* is recorded between each knot and the
next, and wherever two roots fuse. Wood lives only while joins lead from it to a tree through living
knots. A piece that's cut off from both trees dies, even if it has rooted in a bank.

### Seasons and floods

- A season is one root of up to 18 m. It ends early in a bank, the river or the trees, or when you say
  so. You can also let a year pass with no root.
- A tip fuses with the older roots that it presses on. They hold it up better each year, and fully once
  they're four years old.
- When the season ends, the flood takes every knot that it reaches, every root ages by a year, and
  whoever the bridge now bears crosses, in that order. Until then, this season's root counts for
  nothing in what the bridge is shown to bear, or in its bracing.
- A gorge's floods are the same in every game, so that times can be compared.

### Strength and bracing

A knot's wood bears 3 kg for each year of its own age. Another root adds its years, once, if it's fused
to the knot's root within a meter, and also has a living knot within 0.4 m in a straight line. Young
and old help each other alike.

A knot *sways* if it's more than 2 m from both cliff tops, measured level. It then bears what its wood
does, but at most 60 kg without a handrail, and at most 100 kg without both a handrail and a hanger.

- A knot has a handrail, or is *railed*, if a living knot of any root, at least 3 years old, is from
  0.75 to 1.5 m higher, at most 0.5 m to either side, and at most 16 joins away.
- It has a hanger, or is *hung*, if a living knot of a root from a bough, at least 3 years old, is at
  least 2 m above the cliff tops, and at most 24 joins away.
- Joins are counted through living knots of any age. Every limit includes its ends, and allows a
  billionth of a unit for rounding.

### Crossing and finishing

- A path is as strong as its weakest knot. Villagers take the strongest, and of those the shortest.
- A path starts and ends in a bank, where ladders reach any hold on a cliff. Nobody climbs a trunk, but
  they follow roots at any slope, even straight up one that hangs, or over a bough.
- Those who cross in one year go one at a time, lightest first. Each waits on the west bank until the
  one before has arrived. Skip ends the whole crossing.
- When all six have crossed, night falls for the *finale*, which shows every root colored by its age.
  You can then keep growing for ever. A reload after "Keep growing" shows the finale again, until a
  root sprouts or a year passes.
- Each gorge keeps its best time. A game counts if it was finished with the rules of bracing, even if
  it was begun before they were added. Older times are shown as "Before bracing" and never change, and
  a gorge that has one doesn't say "Not bridged".

### Cutting

- Switch on "Color by age", pick a root in the key of ages, and press "Cut this root". You can do that
  before this season's root sprouts, or in the finale, but not during a monsoon or a crossing.
- The page asks first, though it doesn't list other wood that will die. If another tab changes the game
  meanwhile, the question goes, and nothing is cut.
- The whole root goes, and so does any wood that reached a tree only through it. It never again bears
  a villager, lends strength, braces anything, or holds up or fuses with a tip. Its bud can be used
  again.
- Cutting passes no year, ages no root, and undoes no crossing or best time.
- Once every root is cut, the page guides the next as it does a game's first.

### The controls

- A press takes the nearest bud, so keep holding as you move off it.
- A swipe on the picture, or an arrow key, steers the root and doesn't scroll. The up arrow alone lifts
  a root the way that it's already going. A shortcut acts once for each press.
- A held arrow always takes over from the pointer. While Shift is down, arrows only aim: they show the
  dots, and change nothing in the game or its save. So Shift with an arrow pauses a root, which counts
  as letting go. Shift alone doesn't pause the pointer.
- A double click on a button grows no root. After a click or a tap closes a dialog or the finale's
  card, a press on the picture that begins in the next half second does nothing, however long it's
  held. After one on any other button, that goes for a press within 40 pixels.

### What the page shows

- The marks and the percentages are for the villagers' path alone. A dashed band shows where a rail is
  missing, and a dashed bracket with arrows shows what isn't hung. A brace that's only too young has a
  solid line, and a clock if the stretch is a meter long.
- The label points into the path's longest stretch that lacks the brace it needs, or if there's none,
  into the longest whose brace is too young.
- The status line says that a brace "only needs time" if that's so for every knot of the path that
  lacks it. It also does if any path would bear more with all living roots counted as old enough to
  brace, and their wood at its real age. Otherwise it says how to grow one. Once a root has sprouted,
  the line is about its tip.
- The village list gives a villager's needs until they're across.
- The colors of age run up to the oldest root that's left. A root that's picked in the key stays picked
  through seasons and the finale, until a root sprouts or is cut, or the key is hidden. On a phone, you
  scroll between the key and the picture.
- Later roots are drawn winding a little around the line that they were led along, so that they hide
  each other less. The rules use the line itself.
- The finale doesn't scroll the page, even if its card is below the window, but "Keep growing" takes
  the focus. On an upright phone, the picture slides east to take in the whole village.
- With reduced motion, the water, mist, birds, rain and lights keep still. Roots still grow, floods
  rise and villagers walk.
- If the browser restarts its graphics, the whole picture comes back without a reload.

### Saving

- The game is saved when you let go, leave the page, cut a root, end a season or start a new bridge. A
  reload undoes any move that wasn't saved, even a cut. A browser that's killed can lose its last
  minute of saves.
- All tabs share one game. A tab that slept through another's saves drops its next move, and shows the
  newer game.
- If the storage is full or blocked, play goes on. From a failed save of the game or a best time until
  the next that works, "Not saved" stands by the year, and can't be dismissed. That next save keeps
  everything. But if another tab has saved meanwhile, this one won't save over it, and keeps its
  warning until it's reloaded. Muting isn't a move, so if that can't be saved, there's only a notice.
- A save is refused if its trees, banks, joins, ages, crossings or tip break the rules, or if it's over
  a billion years old. A careful forgery would pass. A new game then starts, and the status line says
  so until you grow a root, let a year pass or start a new bridge. Best times are kept.
- A saved game's strengths are worked out afresh, but its crossings stand.
- Tight weaving makes a save of 1.3 MB by year 60, and of 5 MB, about all that a browser keeps, by year
  130. Saves then fail, and seasons end slowly. A cut root stays in the save as dead wood, so cutting
  frees little room.

## What is proved, and what is only tested

What follows is proved for every game, except where it says that something is only tested.

- **Every living root stays connected to a tree** through recorded joins.
- **Each season adds exactly one year to every root,** and growing ages none. No root is older than
  the game, or as old as another. It's only tested that the page ends a season just once, through
  double clicks, held keys, reloads and a second tab.
- **A root starts at its bud,** gains a knot with each step, and leaves older wood as it was. It's only
  tested how the tip turns and sags, when a root ends, and that both sides steer alike.
- **A tip fuses with just the roots that it presses on.** That's all living older wood within 0.2 m,
  and none beyond 0.4 m. The join is in the tip's last meter, and within 2 m of the pressed knot along
  unbroken wood. Pressing between those distances is only tested, and so is that roots grow only by
  the proved step, `Tip.grow`.
- **A flood takes just what the rules say,** and the season's report lists just that. It revives and
  moves nothing, and stays under the cliff tops. Each flood's height is only tested.
- **Each knot bears exactly what "Strength and bracing" says,** and villagers go by those strengths.
- **Villagers take the strongest path,** and the shortest of those. One is found whenever living wood
  links the banks. Nobody steps on a knot that's too weak for them, or waits for a path that would
  bear them. Each crosses at most once, in turn. Only that year's walkers leave their places, one at a
  time, so the roots never carry more than the path bears. It's only tested that they go lightest
  first, and that their feet stay on the ground, a ladder or the path.
- **A game's time is set once,** as the last villager crosses, and never if it was finished before
  bracing. Keeping the best and the old times is only tested.
- **A cut takes just what "Cutting" says, and only after a yes.** The years, ages and crossings stand.
  Cut wood stays dead, even in a save that's read back. It bears, lends and braces nothing, and no tip
  presses on it. It's only tested that it has no other effect on a tip, that such a save isn't refused,
  that the right root is cut, and when the button is disabled.
- **The panel's path never goes over this season's root.** It's only tested that it's the path that the
  villagers last chose, even after a reload in mid-season.
- **The search behind "only needs time" is exact.** It's only tested that it's given the right
  strengths, and that the advice follows its answer.
- **Growing a step, cutting, ending a season, finding the panel's path and forecasting floods always
  finish.** A flood and the search for a path can't crash. It's only tested that nothing else does, and
  the other proofs say nothing about a call that crashes.

Two things are checked as the game runs. One is each save, as it's read. The other is that no join is
longer than 0.4 m. A longer one would stop its move with an error, though none has in tests that steer
at random.

The rest is only tested:

- **The controls, saving, and all that the page shows.** Page tests read back the figures, the messages
  and pixels of the canvas. A script compares the picture before and after Chromium restarts its
  graphics.
- **Most places and distances.** That's where the buds and the cliff tops are, how a distance is
  measured, and that knots are a quarter of a meter apart. The proofs count a meter along a root as
  four knots, and fix each bank's edge only to within a meter.
- **That the game can be won.** A scripted player finishes each gorge. Generated games are also saved
  and read back, and their wood and bracing are compared with a plain count.

Nothing checks how the notes sound. Speed is measured by hand: in Chromium, a season of a 30-year game
ends in up to about 0.25 s, and a cut takes up to about 0.15 s.

## The code

    stet test            # runs the tests, of which the page's need Chromium
    stet test --scripts  # also runs the script in test/, which needs node
    stet prove           # proves the claims
    stet release         # writes the site to site/dist

The page is all in site/src.

- **The rules** have no vars or views. They're in `gorge`, `network`, `bridge`, `tip`, `strength`,
  `bracing`, `route`, `villagers`, `game` and `records`. `Game.end_season`, `Game.cut`,
  `cut_root_does_nothing`, `strength.of_knots` and the types `Bridge` and `Game` state most of what's
  proved.
- **What the player is told** has no vars either. `survey` works out what the path needs, `phase` which
  part of the year it is, and `words` what to say. `interlude` and `footpath` time the monsoon and the
  crossings.
- **The state** is mostly in `play`, which has the game and its moves. `saving` decides when a tab
  writes, yields to another or warns. `pointer` decides whose press counts, `keys` handles the
  keyboard, and both tell `steering` where the root is being led.
- **The views** start at `app`. `stage` has the canvases, and `picture` draws a frame from art/.
- **The tests** are beside the files that they test, or are named for a subject, as `cutting` and
  `save_format` are. In helpers/, `laid` builds bridges by hand, `played` plays games by the rules, and
  `tabs` drives the page. Spec functions and plain models, such as `limited` and `plain_bracing`, look
  like the code that they check, and have to be kept apart from it.

The page uses Stet's look, dialogs, shortcuts and icons. It leaves extra/data_table, since the
villagers are a short list in a fixed order. It leaves toasts, since a season's news would cover the
picture, and "Not saved" has to stay. The arrow keys bypass the shortcuts widget, because they act for
as long as they're held.
