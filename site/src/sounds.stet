// The game's sounds, which are all made on the spot.
import browser
import random
import storage

live muting = storage.slot("is_muted", false)
pub live is_muted = @muting.value

// The hiss of sliding sand always plays, and is silent until its volume is turned up.
type Speaker { context: AudioContext, hiss_volume: AudioParam }

var speaker: Speaker? = none

pub fn toggle() {
  @muting.set(not @is_muted)
  prepare()
}

// A browser allows sound only after a click or a key press, so this is called at each throw.
pub fn prepare() {
  if @speaker is not none or not window.supports("AudioContext") { return }
  context = AudioContext()
  noise = AudioBufferSourceNode(context, buffer: white_noise(context), loop_value: true)
  filter = BiquadFilterNode(context, type: :bandpass, frequency: 1400, q: 0.5)
  volume = GainNode(context, gain: 0)
  noise.connect(filter)
  filter.connect(volume)
  volume.connect(context.destination)
  noise.start()
  @speaker = Speaker { context, hiss_volume: volume.gain }
}

fn white_noise(context: AudioContext) -> AudioBuffer {
  var rng = random.new(0)
  samples = List.filled_by(60_000, _ => F32(2.0 * rng.float() - 1.0))
  buffer = AudioBuffer(length: samples.size, sample_rate: context.sample_rate)
  buffer.copy_to_channel(samples, 0)
  buffer
}

fn unmuted_speaker() -> Speaker? {
  if @is_muted { none } else { @speaker }
}

// This dies away unless it's called again, so a slide that's paused or abandoned falls silent.
pub fn hiss(sliding_cells: Int) {
  Speaker { context, hiss_volume } = unmuted_speaker() else return
  now = context.current_time
  hiss_volume.cancel_scheduled_values(now)
  hiss_volume.set_target_at_time(min(0.018 * F64(sliding_cells).sqrt(), 0.25), now, 0.05)
  hiss_volume.set_target_at_time(0, now + 0.15, 0.12)
}

pub fn thud() { ring(110.0, seconds: 0.14) }

pub fn cheer() { play_tune([523.25, 659.25, 783.99, 1046.5], 0.0) }

// It starts late, so as to follow a cheer for the same throw.
pub fn groan() { play_tune([311.13, 293.66, 220.0], 0.45) }

fn play_tune(frequencies: [F64], delay: F64) {
  for i, frequency in frequencies { ring(frequency, delay: delay + 0.1 * F64(i)) }
}

fn ring(frequency: F64, delay: F64 = 0.0, seconds: F64 = 0.5) {
  context = unmuted_speaker()?.context else return
  start = context.current_time + delay
  tone = OscillatorNode(context, frequency: frequency, type: :triangle)
  volume = GainNode(context)
  volume.gain.set_value_at_time(0.18, start)
  volume.gain.exponential_ramp_to_value_at_time(0.001, start + seconds)
  tone.connect(volume)
  volume.connect(context.destination)
  tone.start(start)
  tone.stop(start + seconds)
}
