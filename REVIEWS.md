# Reviews

## 2027-01-08, of 6d06e06

I found two small bugs in the page, and none in the rules.

**Tried,** on the built page in Chromium, by mouse, keys and emulated touch:

- 44 games of 14 to 33 years at all three gorges, with random cuts, passed years and reloads. In all
  264 states, the living wood and the kilograms matched a separate model of README.md's rules. So did
  the crossings, and "Grow a handrail" or "Grow a hanger" never showed where older braces would do.
- Two tabs, a frozen tab, going back to the page, a save cut short, full and blocked storage, a killed
  browser, held keys, double clicks, phones either way up, and a 130-year game.
- By the rules alone, 1,500 games of wild steering and cuts. None panicked, and every save read back.

I didn't try another browser, a real phone or the sound. The games named below are in
site/src/helpers.tests.

### Bugs

1. **On a phone that's on its side, the finale scrolls the bridge out of sight.**
   - *Input:* In a window of 844 × 390, open `last_braced_season()`, end the season, scroll so that the
     whole picture shows, and watch Kynsai cross.
   - *Right:* The bridge stays in view. SPEC.md says that it's then "shown with every strand colored by
     age".
   - *Seen:* As the finale begins, the page jumps down. Only the bottom quarter of the picture shows,
     which has the river and none of the bridge, until the player scrolls back. The same happens at
     800 × 360, 667 × 375 and 844 × 340, but not upright.
2. **A double click on "Cut" or "Keep" can sprout this year's root, which stops any more cutting.**
   - *Input:* At 1280 × 800, open `year_fifty()`. Cut the 2-year-old root and then the 3-year-old, each
     with a double click on "Cut" whose presses last 80 ms. One double click with presses of 150 ms
     does it too, on either button.
   - *Right:* 18.0 m is left to grow, and the 9-year-old root can be cut next. The player only answered
     a question, and the ticket says that any number can be cut, and this year's root still be grown.
   - *Seen:* The key has 49, 9 and 0, and 17.8 m is left. "Cut this root" is disabled until the year is
     over, and the year's root has started from a bud that the player didn't choose.

### For the owner to decide

1. **Should every failed save be announced?** With storage full, a 30-year game said "Your changes
   couldn't be saved on this device." After "Dismiss", four more seasons and a cut went unsaved with no
   notice. A reload went from year 36 back to 31. The notice doesn't come back with storage blocked,
   either. So a cut root can return after a reload, which the ticket forbids.
2. **Should a save outlast a crash?** I cut the rail of `year_fifty()`, and killed Chromium a second
   later. The rail was back, and the bridge bore 100 kg again. By Stet's guide, up to a minute of saves
   can go that way.
3. **Should the question say when other wood will die too?** At Orange Brook, play three years of
   `weave` with `dip: 40.0` and one with `dip: 0.0`. Cutting the 4-year-old root then also takes 7 m of
   the 1-year-old, nearly half of it, for good. The help gives the rule, but neither the question nor
   the picked root's highlight shows it.
4. **Should "Keep growing" outlast a reload?** Reload after the ticket's case 4. "Year 51" goes back to
   "Year 50", and the finale says "A living bridge, in 50 years" beside "No span". Nothing is lost.

## 2027-01-08, a second review, of 6f28ec0

The code is the same as above. I found two more bugs in the page, and none in the rules.

**Tried,** on the released page in Chromium:

- 30 saves, made by five earlier versions of the rules at all three gorges, half of them in mid-season.
  Each opened, passed a year, took a cut and reloaded, with its knots and crossings intact.
- The sound, by recording its notes and their level, and muting. A restart of the browser's graphics,
  forced colors, nine window sizes, Caps Lock, and keys pressed behind each dialog.
- About 2,400 random keys, presses, resizes and reloads. None raised an error, skipped a year, or undid
  a cut or a crossing.
- By the rules alone, 300 games of 22 years. All 218 times that a brace "only needs time", the bridge
  bore more after two years of waiting. The 119 tests that `stet test --js` can run pass too.

I didn't try another browser or a real phone, or listen to the sound.

### Bugs

1. **When the browser restarts its graphics, the scenery vanishes, and the picture can shrink to a
   quarter of its frame.** A browser may do that after a driver's reset, or when it's short of memory.
   - *Input:* Open `braced_game(:brook, 15)` at 1280 × 800, with a pixel ratio of 2. Send the DevTools
     command `Browser.crashGpuProcess`, and wait a few seconds. The page stays open, and both canvases
     get `contextlost` and then `contextrestored`.
   - *Right:* The picture comes back as it was, and a press on a bud grows a root from that bud.
   - *Seen:* The sky, cliffs and trees are gone. The roots, buds, river and villagers are drawn at half
     size, in the top left corner, but presses still go by the full size. So holding the pointer where
     the east foot is drawn grew the year's root from the west bough, and that was saved. Nothing is
     said, and a new season doesn't mend it, though a reload does. At a pixel ratio of 1, and on an
     emulated phone, the scenery goes but the size stays right.
2. **A pick that was put away comes back in the finale, and fades the rest of the bridge.**
   - *Input:* Open `last_braced_season()`. Switch on "Color by age", pick 12, and switch it off, so that
     the bridge looks as usual. End the season, and skip to the finale.
   - *Right:* The finale shows the whole bridge, "with every strand colored by age", as SPEC.md says.
     The player had stopped tracing that root.
   - *Seen:* One root is bright, and the other 15 are barely visible against the night, until the player
     presses 13 in the key. It also happens in `year_fifty()`, by picking 3, switching off and letting
     the year pass.

**The first review's bug 2 reaches more buttons.** At 1280 × 800, a double click with presses of 160 ms
also sprouts the year's root on "Keep growing", and on "Cloud Falls" or "Cancel" in "Choose a gorge".

### For the owner to decide

1. **Should trying to reach the key cost the year's cutting?** In `year_fifty()` at 390 × 664, the key is
   below the window, and the picture takes over half of it. One upward swipe on the picture scrolled
   nothing, and grew 1 m of root. At 900 × 700 the down arrow grew a root too, and so did two taps of
   the right arrow with the focus in the key. Nothing can then be cut until the next year.
2. **Should a phone show the root that's about to be cut?** At 390 × 844, the bridge and "Cut this root"
   don't fit in the window together. The player sees which root they picked only by scrolling back up.
3. **Should a click on a bud keep it chosen?** README.md says to "press a glowing bud, and hold the
   pointer where the tip should go". At Orange Brook, click the east foot, let go, and then hold a
   meter west of the middle. The year's root grows from the west foot, and can't be taken back.
