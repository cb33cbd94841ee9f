import test_tabs { BrowserTab, becomes_true, open_tab, wait }
import ./game { Game }
import ./helpers { mixed_throws }
import ./pebble { Pebble }
import ./player { ask, keep_first, start, start_after, throw, throw_tenth, wait_for_slide }
import ./readings { pebbles_left, scene }

type SilentAudio {}

SilentAudio is Audio {
  fn switch_on(self) -> Speaker? { Speaker {} }
  fn hiss(self, _speaker: Speaker, _volume: F64) {}
  fn ring(self, _speaker: Speaker, _frequency: F64, _delay: F64, _seconds: F64) {}
  fn set_muted(self, _speaker: Speaker, _is_muted: Bool) {}
}

with test_tabs, Audio = SilentAudio {}

// Names what the page asks to play during these steps, as a listener would. A thud is one low note,
// a cheer is a tune that rises, and a groan is one that falls.
fn heard(steps: fn()) -> Text {
  (rings_before, hisses_before) = (Audio.ring.calls.size, Audio.hiss.calls.size)
  steps()
  notes = Audio.ring.calls[rings_before..].map(call => (call.args.delay, call.args.frequency))
  pitches = notes.sorted_by(note => note.0).map(note => note.1)
  var names: List<Text> = pitches.filter(pitch => pitch < 150.0).map(_ => "thud")
  if Audio.hiss.calls[hisses_before..].any(call => call.args.volume > 0.0) { names.push("hiss") }
  tune = pitches.filter(pitch => pitch >= 150.0)
  if not tune.is_empty() {
    (rising, falling) = (tune.sorted(), tune.sorted().reversed())
    names.push(if tune == rising { "cheer" } else if tune == falling { "groan" } else { "both" })
  }

  names.join(" ")
}

fn hear_throws(pebbles: [Pebble], tab: BrowserTab, edit game: Game) -> List<Text> {
  var sounds = List<Text>()
  for pebble in pebbles { sounds.push(heard(() => throw(tab, edit game, pebble))) }
  sounds
}

test "a landing thuds, a slide hisses, uncovering a toy cheers and burying one groans" {
  set_time_limit(3m)
  var (tab, game) = start()
  sounds = hear_throws(mixed_throws()[..5], tab, edit game)
  expect sounds[0] == "thud hiss cheer"
  expect sounds[2] == "thud hiss groan"
  expect sounds[4] == "thud"
}

test "a search is silent, and a hint that's the first throw sounds like any other" {
  set_time_limit(3m)
  (tab, _) = start()
  expect heard(() => ask(tab, 3)) == ""
  tab.click("Throw it")
  expect heard(() => wait_for_slide(tab)) == "thud hiss cheer"
}

test "nothing sounds while muted, before or after a reload, and turning it on brings it back" {
  set_time_limit(3m)
  var (tab, game) = start()
  tab.click("Turn sound off")
  if each(false, true) { tab.reload() }
  expect hear_throws(mixed_throws()[..5], tab, edit game) == ["", "", "", "", ""]
  tab.click("Turn sound on")
  expect heard(() => throw(tab, edit game, mixed_throws()[5])).starts_with("thud hiss")
}

fn is_speaker_muted() -> Bool { Audio.set_muted.calls.last()?.args.is_muted else false }

test "turning the sound off, in this tab or another, cuts off a tune that has begun" {
  set_time_limit(3m)
  var (tab, game) = start()
  expect hear_throws(mixed_throws()[..1], tab, edit game) == ["thud hiss cheer"]
  expect not is_speaker_muted()
  if each(false, true) {
    tab.store(:local, "is_muted", "true")
  } else {
    tab.click("Turn sound off")
  }

  expect is_speaker_muted()
  tab.click("Turn sound on")
  expect not is_speaker_muted()
}

test "coming back to a game doesn't sound its throws again" {
  set_time_limit(3m)
  var (tab, game) = start()
  expect hear_throws(mixed_throws()[..1], tab, edit game) == ["thud hiss cheer"]
  silence = heard(() => {
    tab.click("Go to the next heap")
    tab.back()
    wait(5s)
    tab.reload()
    wait(5s)
  })

  expect silence == "" and pebbles_left(tab) == "9 pebbles left"
}

test "taking a throw back is silent, even if that clears a toy or hides one" {
  set_time_limit(3m)
  var (tab, game) = start()
  _ = hear_throws(mixed_throws()[..each(1, 3)], tab, edit game)
  silence = heard(() => {
    tab.click("Take back")
    wait(5s)
  })

  expect silence == "" and tab.is_visible("That throw was taken back.")
}

// What's heard of each of the demonstration's ten throws, after a game whose tenth may have been
// in the air at a reload.
fn hear_demo(is_reloaded: Bool = false, is_on: Bool = true) -> List<Text> {
  (tab, _) = start_after(9)
  throw_tenth(tab)
  if is_reloaded { expect heard(() => tab.reload()) == "" } else { wait_for_slide(tab) }
  expect heard(() => wait(3s)) == "" and tab.is_visible("2 of 6 toys rescued")
  if not is_on { tab.store(:local, "is_muted", "true") }
  tab.click("Show me how")
  var sounds = List<Text>()
  for left in reverse 0..10 {
    sounds.push(heard(() => {
      expect becomes_true(5s, () => pebbles_left(tab).starts_with("{left} "))
      wait_for_slide(tab)
    }))
  }

  sounds
}

test "the demonstration sounds the same after a reload as without one, unless the sound is off" {
  set_time_limit(5m)
  stayed = hear_demo()
  expect stayed.all(sound => sound.starts_with("thud")) and stayed.has("thud hiss cheer")
  is_on = each(true, false)
  returned = hear_demo(is_reloaded: true, is_on: is_on)
  expect returned == (if is_on { stayed } else { List.filled(10, Text("")) })
}

type Arrival = by_link | by_arrow | by_back | muted_until_another_tab_unmutes
type Throw = click | tap | space | hint | demonstration

// Comes to the first heap after so many throws, none of them made since the page was loaded.
fn arrive(arrival: Arrival, throws: Int) -> BrowserTab {
  tab = open_tab("/")
  tab.set_frame_rate(4)
  if arrival == :muted_until_another_tab_unmutes { tab.store(:local, "is_muted", "true") }
  tab.visit("/?heap=2")
  keep_first(tab, throws)
  match arrival {
    :by_link | :muted_until_another_tab_unmutes => tab.visit("/")
    :by_arrow => tab.click("Go to the previous heap")
    :by_back => tab.back()
  }

  if arrival == :muted_until_another_tab_unmutes { tab.store(:local, "is_muted", "false") }
  wait(2s)
  tab
}

test "the first throw that you watch is heard, however you came to the heap and however it's made" {
  set_time_limit(5m)
  way = each(Throw.all)
  tab = arrive(each(Arrival.all), if way == :demonstration { 10 } else { 1 })
  sound = heard(() => {
    match way {
      :click => tab.click(scene())
      :tap => tab.tap(scene())
      :space => for _ in 0..2 { tab.press_in(scene(), "space") }
      :hint => {
        ask(tab, 1)
        tab.click("Throw it")
      }

      :demonstration => tab.click("Show me how")
    }

    wait(1s)
    wait_for_slide(tab)
  })

  expect sound.starts_with("thud")
}
