// The keyboard. Arrows steer for as long as they're held, and the rest are shortcuts.
import widgets/shortcuts { Command }
import ./gorge { Bud }
import ./help
import ./legend
import ./play
import ./steering

pub type Shortcut = choose(Bud) | end_season | skip | color_by_age | help

pub const commands: List<Command<Shortcut>> = [
  Command { id: :choose(:west_foot), label: "Start from the west foot", keys: "1" },
  Command { id: :choose(:west_bough), label: "Start from the west bough", keys: "2" },
  Command { id: :choose(:east_bough), label: "Start from the east bough", keys: "3" },
  Command { id: :choose(:east_foot), label: "Start from the east foot", keys: "4" },
  Command { id: :end_season, label: "End the season", keys: "e" },
  Command { id: :skip, label: "Skip the monsoon or a crossing", keys: "s" },
  Command { id: :color_by_age, label: "Color by age", keys: "c" },
  Command { id: :help, label: "How to play", keys: "?" },
]

var listener = shortcuts.Listener()

pub fn press(event: KeyEvent) {
  steering.press_key(event)
  if event.repeat { return }
  match @listener.press(unshifted(event), commands) else return {
    :choose(bud) => play.choose_bud(bud)
    :end_season => play.end_season()
    :skip => play.skip()
    :color_by_age => legend.toggle()
    :help => help.open()
  }
}

// Shift makes 2 into a sign such as @, which would keep a bud from being chosen while aiming.
fn unshifted(event: KeyEvent) -> KeyEvent {
  if event.shift and event.code.strip_prefix("Digit") is some(digit) and "1234".contains(digit) {
    return KeyEvent { ..event, key: digit, shift: false }
  }

  event
}
