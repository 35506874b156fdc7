// The game's sounds, which are all short sliding tones.
import browser
import storage
import ./cues { Cue }

live muted = storage.slot("muted", false)
pub live is_muted = @muted.value

// A browser allows sound only after a click or a key press, so this is made for the first sound.
var audio: AudioContext? = none

pub fn toggle() { @muted.set(not @is_muted) }

pub fn play(cue: Cue) {
  if @is_muted or not window.supports("AudioContext") { return }
  if @audio is none { @audio = AudioContext() }
  context = @audio else return
  match cue {
    :swing => tone(context, 1900.0, 500.0, 0.05)
    :skip(count) => tone(context, note(count) * 0.7, note(count), 0.16)
    :plunge => tone(context, 130.0, 420.0, 0.28)
    :knock => tone(context, 210.0, 70.0, 0.12)
    :made(stars) => for step in 0..stars + 2 {
      tone(context, note(3 + step * 2), note(3 + step * 2), 0.7, delay: F64(step) * 0.11)
    }
  }
}

// The skips climb a pentatonic scale, so that any run of them is a tune.
fn note(step: Int) -> F64 {
  semitones = [0, 2, 4, 7, 9][step % 5] + 12 * min(step / 5, 2)
  392.0 * (F64(semitones) / 12.0).exp2()
}

fn tone(context: AudioContext, from: F64, to: F64, seconds: F64, delay: F64 = 0.0) {
  start = context.current_time + delay
  voice = OscillatorNode(context)
  voice.frequency.set_value_at_time(from, start)
  voice.frequency.exponential_ramp_to_value_at_time(to, start + seconds * 0.4)
  volume = GainNode(context)
  volume.gain.set_value_at_time(0.2, start)
  volume.gain.exponential_ramp_to_value_at_time(0.001, start + seconds)
  voice.connect(volume)
  volume.connect(context.destination)
  voice.start(start)
  voice.stop(start + seconds)
}
