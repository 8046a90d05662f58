// Each dancer has a note on the steel pan, which sounds when they dip, so the cycles can be heard
// drifting apart and coming together.
import browser
import ./rules/dancers { Beat, Dancer }

const drum_pitch = 110.0

pub var is_playing = false

// A browser allows sound only after a click, so this is made when the band is first asked for.
var audio: AudioContext? = none

// The notes are pentatonic, so any of them sound well together.
table pitch(dancer: Dancer) -> F64 {
  :odile   => 587.33
  :kwesi   => 440.0
  :marisol => 739.99
  :teo     => 880.0
  :imani   => 659.25
  :anselm  => 493.88
}

// A sweep sounds an octave below a bow.
fn chord(troupe: [Dancer], beat: Beat) -> List<F64> {
  troupe.filter_map(dancer => match dancer.pose_on(beat) {
    :bow => some(pitch(dancer))
    :sweep => some(pitch(dancer) / 2.0)
    :tall => none
  })
}

pub fn toggle() {
  @is_playing = not @is_playing
  if @audio is none and window.supports("AudioContext") { @audio = AudioContext() }
}

pub fn play(troupe: [Dancer], beat: Beat) {
  if not @is_playing { return }
  strike(drum_pitch, 0.12, 0.15)
  for note in chord(troupe, beat) {
    // A pan's note is tuned to ring with its octave, and the fifth above that.
    strike(note, 0.08, 1.1)
    strike(note * 2.003, 0.04, 0.6)
    strike(note * 3.0, 0.012, 0.3)
  }
}

fn strike(frequency: F64, loudness: F64, seconds: F64) {
  context = @audio else return
  now = context.current_time
  tone = OscillatorNode(context, frequency: frequency)
  volume = GainNode(context)
  volume.gain.set_value_at_time(0.0001, now)
  volume.gain.exponential_ramp_to_value_at_time(loudness, now + 0.012)
  volume.gain.exponential_ramp_to_value_at_time(0.0001, now + seconds)
  tone.connect(volume)
  volume.connect(context.destination)
  tone.start(now)
  tone.stop(now + seconds)
}

expect chord([:odile, :kwesi], 2) == [] and chord([:odile, :kwesi], 12) == [587.33, 440.0]
expect chord([:odile, :anselm], 4) == [246.94]
