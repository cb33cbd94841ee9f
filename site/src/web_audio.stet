// Plays the game's sounds through the browser's Web Audio.
import browser
import random
import ./sounds { Audio, Speaker }

// The hiss of sliding sand always plays, and is silent until its volume is turned up.
type Wiring { context: AudioContext, output: GainNode, hiss_volume: AudioParam }

var wiring: Wiring? = none

pub data WebAudio {}

pub WebAudio is Audio {
  fn switch_on(self) -> Speaker? {
    if not window.supports("AudioContext") { return none }
    context = AudioContext()
    output = GainNode(context)
    output.connect(context.destination)
    noise = AudioBufferSourceNode(context, buffer: white_noise(context), loop_value: true)
    filter = BiquadFilterNode(context, type: :bandpass, frequency: 1400, q: 0.5)
    volume = GainNode(context, gain: 0)
    noise.connect(filter)
    filter.connect(volume)
    volume.connect(output)
    noise.start()
    web_audio.wiring = Wiring { context, output, hiss_volume: volume.gain }
    Speaker {}
  }

  fn hiss(self, _speaker: Speaker, volume: F64) {
    Wiring { context, hiss_volume, .. } = wired()
    now = context.current_time
    hiss_volume.cancel_scheduled_values(now)
    hiss_volume.set_target_at_time(volume, now, 0.05)
    hiss_volume.set_target_at_time(0, now + 0.15, 0.12)
  }

  fn ring(self, _speaker: Speaker, frequency: F64, delay: F64, seconds: F64) {
    Wiring { context, output, .. } = wired()
    start = context.current_time + delay
    tone = OscillatorNode(context, frequency: frequency, type: :triangle)
    volume = GainNode(context)
    volume.gain.set_value_at_time(0.18, start)
    volume.gain.exponential_ramp_to_value_at_time(0.001, start + seconds)
    tone.connect(volume)
    volume.connect(output)
    tone.start(start)
    tone.stop(start + seconds)
  }

  fn set_muted(self, _speaker: Speaker, is_muted: Bool) {
    wired().output.gain.value = if is_muted { 0.0 } else { 1.0 }
  }
}

fn wired() -> Wiring { @wiring else panic("a speaker has been switched on") }

fn white_noise(context: AudioContext) -> AudioBuffer {
  var rng = random.new(0)
  samples = List.filled_by(60_000, _ => F32(2.0 * rng.float() - 1.0))
  buffer = AudioBuffer(length: samples.size, sample_rate: context.sample_rate)
  buffer.copy_to_channel(samples, 0)
  buffer
}
