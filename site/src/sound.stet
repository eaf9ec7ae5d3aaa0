// A soft knock as each cluster lands, and a peal for a finished pyramid.
import browser
import icons { Icon }
import storage

// The steps of a pentatonic scale, in semitones. No two of its notes clash.
const scale = [0, 2, 4, 7, 9]
const lowest_pitch = 196.0

live is_muted = storage.slot("muted", false)

// A browser allows sound only after a click or a key press, so this is made for the first note.
var audio: AudioContext? = none

// The note climbs as the pyramid fills.
pub fn knock(clusters_placed: Int) { play(clusters_placed, 0.0, 0.25) }

pub fn peal() {
  for i, note in [5, 7, 8, 10, 12, 15] { play(note, 0.25 + 0.11 * F64(i), 1.2) }
}

// The times are in seconds.
fn play(note: Int, delay: F64, length: F64) {
  if @is_muted.value { return }
  if @audio is none and window.supports("AudioContext") { @audio = AudioContext() }
  context = @audio else return

  // The cluster is still on its way down when the move is made.
  start = context.current_time + 0.35 + delay
  semitones = 12 * (note / scale.size) + scale[note % scale.size]
  tone = OscillatorNode(context, frequency: lowest_pitch * (F64(semitones) / 12.0).exp2())
  volume = GainNode(context)
  volume.gain.set_value_at_time(0.0, start)
  volume.gain.linear_ramp_to_value_at_time(0.14, start + 0.006)
  volume.gain.exponential_ramp_to_value_at_time(0.001, start + length)
  tone.connect(volume)
  volume.connect(context.destination)
  tone.start(start)
  tone.stop(start + length)
}

pub view SoundSwitch() {
  <button
    class="icon"
    aria-label="Sound"
    data-tip="Sound"
    aria-pressed={not @is_muted.value}
    on.click={@is_muted.set(not @is_muted.value)}
  >
    <Icon name={if @is_muted.value { icons.volume_x } else { icons.volume_2 }}/>
  </button>
}
