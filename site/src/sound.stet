// Plucked notes. Each graft plays one, and they rise through the season, so a close weave makes a
// tune.
import browser
import storage

const pentatonic = [220.0, 246.9, 277.2, 329.6, 370.0, 440.0, 493.9, 554.4]

live muting = storage.slot("muted", false)
pub live is_on = not @muting.value

// A browser allows sound only after a press, so this is made for the first note.
var audio: AudioContext? = none

pub fn toggle() { @muting.set(@is_on) }

// `share` is how far through its season the root is, from 0 to 1.
pub fn graft(share: F64) {
  pluck(pentatonic[(share * F64(pentatonic.size)).to_int_clamped(0, pentatonic.size - 1)], 0.0)
}

pub fn season_ends(has_walkers: Bool) {
  pluck(pentatonic[0] / 2.0, 0.0)
  if not has_walkers { return }
  for i, note in [0, 2, 3, 5, 7] { pluck(pentatonic[note], F64(i + 1) * 0.16) }
}

fn pluck(frequency: F64, delay: F64) {
  // Until the first touch ends, notes would pile up unheard and then all sound at once.
  if not @is_on or not window.navigator.user_activation.has_been_active { return }
  if @audio is none and window.supports("AudioContext") { @audio = AudioContext() }
  context = @audio else return
  start = context.current_time + delay
  tone = OscillatorNode(context, frequency: frequency, type: :triangle)
  volume = GainNode(context, gain: 0.0)
  volume.gain.set_target_at_time(0.09, start, 0.004)
  volume.gain.set_target_at_time(0.0, start + 0.02, 0.25)
  tone.connect(volume)
  volume.connect(context.destination)
  tone.start(start)
  tone.stop(start + 2.0)
}
