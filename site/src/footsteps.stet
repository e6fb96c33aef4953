// Each step sounds the next note of a Shepard scale, which seems to rise forever and never arrives.
import browser
import icons { Icon }
import math { tau }
import ./journey

// A major scale has seven notes, so a lap of Fig Court ends on the note that it began on.
const semitones = [0, 2, 4, 5, 7, 9, 11]
const lowest_hertz = 65.41
const octaves = 6

data Partial { hertz: F64, loudness: F64 }

// The note is sounded in every octave at once. The highest fades out as the lowest fades in.
fn partials(altitude: Int) -> List<Partial> {
  List.filled_by(octaves, octave => {
    pitch = F64(octave) + F64(semitones[altitude.floor_mod(semitones.size)]) / 12.0
    Partial {
      hertz: lowest_hertz * 2.0.pow(pitch),
      loudness: (1.0 - (tau * pitch / F64(octaves)).cos()) / 2.0,
    }
  })
}

expect partials(-4) == partials(3)
expect partials(5)[2].hertz.round() == 440.0

// A browser allows sound only after a click, so this is made when the sound is first turned on.
var audio: AudioContext? = none
var is_on = false

task sound_each_step {
  run while @is_on
  restart on journey.altitude

  context = @audio else return
  for partial in partials(journey.altitude) { ring(context, partial) }
}

fn ring(context: AudioContext, partial: Partial) {
  now = context.current_time
  tone = OscillatorNode(context, frequency: partial.hertz)
  volume = GainNode(context, gain: 0.0)
  volume.gain.set_value_at_time(0.0, now)
  volume.gain.linear_ramp_to_value_at_time(0.05 * partial.loudness, now + 0.01)
  volume.gain.exponential_ramp_to_value_at_time(0.0001, now + 0.8)
  tone.connect(volume)
  volume.connect(context.destination)
  tone.start(now)
  tone.stop(now + 0.8)
}

fn toggle() {
  if @audio is none and window.supports("AudioContext") { @audio = AudioContext() }
  @is_on = not @is_on
}

pub view SoundButton() {
  <button
    class="icon ghost"
    aria-label="Musical steps"
    data-tip="Musical steps"
    aria-pressed={@is_on}
    on.click={toggle()}
  >
    <Icon name={if @is_on { icons.volume_2 } else { icons.volume_x }}/>
  </button>
}
