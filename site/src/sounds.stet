// The game's sounds, which are all made on the spot.
import storage

// What the page asks the browser to play. A test can't hear, so it listens here.
pub port Audio {
  // Gives none if the browser has no sound.
  switch_on() -> Speaker?

  // This dies away unless it's called again, so a slide that's paused or abandoned falls silent.
  hiss(speaker: Speaker, volume: F64)
  ring(speaker: Speaker, frequency: F64, delay: F64, seconds: F64)

  // This silences even the notes that have already been asked for.
  set_muted(speaker: Speaker, is_muted: Bool)
}

// Nothing can be played without one of these.
pub data Speaker {}

live muting = storage.slot("is_muted", false)
pub live is_muted = @muting.value

var speaker: Speaker? = none

pub fn toggle() {
  @muting.set(not @is_muted)
  prepare()
}

// A browser allows sound only after a click or a key press, so each throw calls this, as does a
// click whose throws come later.
pub fn prepare() {
  if @speaker is none { @speaker = Audio.switch_on() }
}

task follow_muting {
  restart on @is_muted

  if @speaker is some(speaker) { Audio.set_muted(speaker, @is_muted) }
}

fn unmuted_speaker() -> Speaker? {
  if @is_muted { none } else { @speaker }
}

pub fn hiss(sliding_cells: Int) {
  Audio.hiss(unmuted_speaker() else return, min(0.018 * F64(sliding_cells).sqrt(), 0.25))
}

pub fn thud() { ring(110.0, seconds: 0.14) }

pub fn cheer() { play_tune([523.25, 659.25, 783.99, 1046.5], 0.0) }

// It starts late, so as to follow a cheer for the same throw.
pub fn groan() { play_tune([311.13, 293.66, 220.0], 0.45) }

fn play_tune(frequencies: [F64], delay: F64) {
  for i, frequency in frequencies { ring(frequency, delay: delay + 0.1 * F64(i)) }
}

fn ring(frequency: F64, delay: F64 = 0.0, seconds: F64 = 0.5) {
  Audio.ring(unmuted_speaker() else return, frequency, delay, seconds)
}
