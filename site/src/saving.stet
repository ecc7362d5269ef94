// What the browser keeps: one game, which all its tabs share, and the best times.
//
// - A tab *writes* when the player lets go of a root, cuts one, ends a season or starts a new
//   bridge.
// - It *yields* to a game that another tab has saved, by dropping its own and playing that one. It
//   does so as soon as it hears of that save, or if it slept through it, in place of its next
//   write.
// - It *warns* from a write that fails until one that works. Meanwhile it has moves that are
//   nowhere else, so it doesn't yield. Nor does it write over another tab's game.
import json
import storage
import ./game { Game }
import ./gorge { Gorge }
import ./records { Record, keep_best, years_at }

const game_key = "game"
const times_key = "braced_records"

// A slot doesn't write a value that it already has. So this is none until there's a game to read.
// If it began as a new game at the brook, choosing that gorge wouldn't replace a refused save.
type Save = Game?

// The slot takes none for a text that's refused, so a game that's read is wrapped once more.
fn read_save(text: Str) -> Save? {
  save: Save = try Game.from_save(text)
  some(save)
}

// A slot stops following the storage once a write has failed. It also takes a storage that's
// blocked or cleared for another tab's save. So in those cases, only the text itself tells what's
// there.
fn stored_text(key: Str) -> Text? { Storage.get(:local, key) }

// `on.other_game` runs when this tab yields.
pub helper saved_game(on.other_game: Game) {
  live slot = storage.slot<Save>(
    game_key,
    none,
    from_text: read_save,
    shows_notice: false,
    on.outside_change: yield_to_other_tab(),
  )

  // The last save that this tab read or wrote.
  var known_text = stored_text(game_key)

  // With no save that can be read, this is a new game.
  pub live game = @slot.value else Game(:brook)

  pub live is_refused = @slot.is_unreadable

  // Whether a reload would lose a move, or a best time.
  pub live is_unsaved = @slot.has_failed or @times.has_failed

  pub fn write(game: Game) {
    if @times.has_failed { write_times(none) }

    if has_slot_lost_track() {
      @slot.set(copy game)
    } else {
      // `change` reads the newest save first, which is when a tab that slept yields. After a failed
      // write it reads nothing, and fails again if another tab has saved since.
      known = copy @slot.value
      @slot.change(newest => if newest == known { newest = copy game })
    }

    if not @slot.has_failed { @known_text = stored_text(game_key) }
  }

  // Whether the storage is blocked or cleared, or has come back as this tab left it. It then holds
  // no newer game, but `change` would take it for another tab's save, and only `set` can write.
  fn has_slot_lost_track() -> Bool {
    stored = stored_text(game_key)
    stored is none or (@slot.has_failed and stored == @known_text)
  }

  fn yield_to_other_tab() {
    @known_text = stored_text(game_key)
    on.other_game(@game)
  }
}

live times = storage.slot(times_key, List<Record>(), shows_notice: false)

// These were set before bridges needed bracing, and are only read.
live times_before_bracing = storage.slot("records", List<Record>())

pub fn best_time(gorge: Gorge) -> Size? { years_at(@times.value, gorge) }

pub fn best_time_before_bracing(gorge: Gorge) -> Size? {
  years_at(@times_before_bracing.value, gorge)
}

// This is for the end of every season, and not just the one that finishes a game. So a time that
// has been lost, as by a reload before it could be saved, comes back with that game's next year.
pub fn note_time(game: Game) {
  if game.braced_finish is some(years) { write_times(Record { gorge: game.bridge.gorge, years }) }
}

// Tabs merge their times, so none has to yield.
fn write_times(new_time: Record?) {
  var best = newest_times()
  if new_time is some(time) { keep_best(edit best, time) }
  @times.set(best)
}

// The times that are stored by now, with any that this tab couldn't save.
fn newest_times() -> List<Record> {
  @times.read_again()
  if not @times.has_failed { return @times.value }

  var best = json.try_decode<List<Record>>(stored_text(times_key) else "") else []
  for unsaved in @times.value { keep_best(edit best, unsaved) }
  best
}
