// The shop's noises, each made of a few sliding tones.
import browser
import storage
import ./rules/shop { Happening }

type Timbre = clear | buzzy

// Pitches are in hertz, and times in seconds.
data Tone { from: F64, to: F64, length: F64, delay: F64 = 0.0, timbre: Timbre = :clear }

live muted = storage.slot("muted", false)
pub live is_on = not @muted.value

// A browser allows sound only after a click, so this isn't made until it's needed.
var audio: AudioContext? = none

pub fn toggle() { @muted.set(@is_on) }

pub fn play(happening: Happening) {
  if not @is_on { return }
  if @audio is none and window.supports("AudioContext") { @audio = AudioContext() }
  context = @audio else return
  for tone in tones(happening) { start(context, tone) }
}

fn tones(happening: Happening) -> List<Tone> {
  match happening {
    :arrived(_) => [bell(988.0, 0.0), bell(784.0, 0.14)]
    :bagged(_) => [bell(1568.0, 0.0)]
    :bought(_) => [bell(1568.0, 0.0), bell(2093.0, 0.07), bell(2637.0, 0.14)]
    :refused(_, _) => [Tone { from: 160.0, to: 140.0, length: 0.35, timbre: :buzzy }]
    :walked_out(_) => [Tone { from: 300.0, to: 110.0, length: 0.7, timbre: :buzzy }]
    :sliced => [Tone { from: 900.0, to: 220.0, length: 0.14, timbre: :buzzy }]
    :clamped => [Tone { from: 240.0, to: 90.0, length: 0.15 }]
    :ran_out | :dried_out => [bell(330.0, 0.0), bell(247.0, 0.15)]
    :tasted(_, _) => []
  }
}

fn bell(pitch: F64, delay: F64) -> Tone { Tone { from: pitch, to: pitch, length: 0.6, delay } }

fn start(context: AudioContext, tone: Tone) {
  begins = context.current_time + tone.delay
  ends = begins + tone.length
  is_buzzy = tone.timbre == :buzzy
  source = OscillatorNode(context, type: if is_buzzy { :sawtooth } else { :sine })
  source.frequency.set_value_at_time(tone.from, begins)
  source.frequency.exponential_ramp_to_value_at_time(tone.to, ends)
  volume = GainNode(context)
  volume.gain.set_value_at_time(if is_buzzy { 0.035 } else { 0.08 }, begins)
  volume.gain.exponential_ramp_to_value_at_time(0.001, ends)
  source.connect(volume)
  volume.connect(context.destination)
  source.start(begins)
  source.stop(ends)
}
