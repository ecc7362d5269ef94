# Reviews

## 2027-01-08, of 6d06e06

I found two small bugs in the page, and none in the rules.

**Tried,** on the built page in Chromium, by mouse, keys and emulated touch:

- 44 games of 14 to 33 years at all three gorges, with random cuts, passed years and reloads. In all
  264 states, the living wood and the kilograms matched a separate model of README.md's rules. So did
  the crossings, and "Grow a handrail" or "Grow a hanger" never showed where older braces would do.
- Two tabs, a frozen tab, going back to the page, a save cut short, full and blocked storage, a killed
  browser, held keys, double clicks, phones either way up, and a 130-year game.
- By the rules alone, 1,500 games of wild steering and cuts. None panicked, and every save read back.

I didn't try another browser, a real phone or the sound. The games named below are in
site/src/helpers.tests.

### Bugs

1. **On a phone that's on its side, the finale scrolls the bridge out of sight.**
   - *Input:* In a window of 844 × 390, open `last_braced_season()`, end the season, scroll so that the
     whole picture shows, and watch Kynsai cross.
   - *Right:* The bridge stays in view. SPEC.md says that it's then "shown with every strand colored by
     age".
   - *Seen:* As the finale begins, the page jumps down. Only the bottom quarter of the picture shows,
     which has the river and none of the bridge, until the player scrolls back. The same happens at
     800 × 360, 667 × 375 and 844 × 340, but not upright.
2. **A double click on "Cut" or "Keep" can sprout this year's root, which stops any more cutting.**
   - *Input:* At 1280 × 800, open `year_fifty()`. Cut the 2-year-old root and then the 3-year-old, each
     with a double click on "Cut" whose presses last 80 ms. One double click with presses of 150 ms
     does it too, on either button.
   - *Right:* 18.0 m is left to grow, and the 9-year-old root can be cut next. The player only answered
     a question, and the ticket says that any number can be cut, and this year's root still be grown.
   - *Seen:* The key has 49, 9 and 0, and 17.8 m is left. "Cut this root" is disabled until the year is
     over, and the year's root has started from a bud that the player didn't choose.

### For the owner to decide

1. **Should every failed save be announced?** With storage full, a 30-year game said "Your changes
   couldn't be saved on this device." After "Dismiss", four more seasons and a cut went unsaved with no
   notice. A reload went from year 36 back to 31. The notice doesn't come back with storage blocked,
   either. So a cut root can return after a reload, which the ticket forbids.
2. **Should a save outlast a crash?** I cut the rail of `year_fifty()`, and killed Chromium a second
   later. The rail was back, and the bridge bore 100 kg again. By Stet's guide, up to a minute of saves
   can go that way.
3. **Should the question say when other wood will die too?** At Orange Brook, play three years of
   `weave` with `dip: 40.0` and one with `dip: 0.0`. Cutting the 4-year-old root then also takes 7 m of
   the 1-year-old, nearly half of it, for good. The help gives the rule, but neither the question nor
   the picked root's highlight shows it.
4. **Should "Keep growing" outlast a reload?** Reload after the ticket's case 4. "Year 51" goes back to
   "Year 50", and the finale says "A living bridge, in 50 years" beside "No span". Nothing is lost.
