// What's only for show when sand moves: flying specks, pale streaks, and piles on the lawn. None of
// it affects the game.
import random { Rng }
import ./camera { Point, top_of }
import ./grid { Cell }
import ./heap { Fall, Heap }

const most_specks = 700
const gravity = 420.0
const streak_seconds = 0.8

// Speeds are in the picture's units a second.
pub data Speck { place: Point, speed: Point, seconds_left: F64, is_dark: Bool }

pub type Dust {
  pub readonly specks: List<Speck> = [],
  // How lately sand has left each cell, from 1 for just now down to 0.
  pub readonly streaks: Map<Cell, F64> = Map(),
  // How many grains have been spilled at each place around the rim.
  pub readonly piles: Map<Cell, Int> = Map(),
  rng: Rng,
}

pub fn Dust.new() -> Dust { Dust { rng: random.new(0) } }

pub fn Dust.is_still(self) -> Bool { @specks.is_empty() and @streaks.is_empty() }

// For the grains that a pebble shoves, which fly high.
pub fn Dust.splash(edit self, heap: Heap, falls: [Fall]) {
  for fall in falls {
    @mark(fall)
    for _ in 0..3 * fall.grains { @launch(heap, fall, pace: 1.6, leap: 150.0) }
  }
}

// For the grains in a slide, which skip along the slope.
pub fn Dust.tumble(edit self, heap: Heap, falls: [Fall]) {
  for fall in falls {
    @mark(fall)

    // Thinning them at random keeps the specks spread over the whole slide.
    if @rng.below(most_specks) >= @specks.size { @launch(heap, fall, pace: 5.0, leap: 80.0) }
  }
}

fn Dust.mark(edit self, fall: Fall) {
  @streaks[fall.from] = 1.0
  @pile(fall)
}

// Spilled grains are all that's left of a fall once the dust has settled.
pub fn Dust.pile(edit self, fall: Fall) {
  if not fall.to.is_in_box() { @piles.get_or_insert(fall.to, 0) += fall.grains }
}

fn Dust.launch(edit self, heap: Heap, fall: Fall, pace: F64 = 1.0, leap: F64 = 0.0) {
  (from, to) = (top_of(heap, fall.from), top_of(heap, fall.to))
  push = pace * (0.5 + @rng.float())
  speck = Speck {
    place: Point { x: from.x + 5.0 * @rng.normal(), y: from.y + 5.0 * @rng.normal() },
    speed: Point {
      x: push * (to.x - from.x) + 0.2 * leap * @rng.normal(),
      y: push * (to.y - from.y) - leap * @rng.float(),
    },
    seconds_left: 0.25 + 0.3 * @rng.float(),
    is_dark: @rng.chance(0.4),
  }

  @specks.push(speck)
}

pub fn Dust.drift(edit self, seconds: F64) {
  for edit speck in @specks {
    speck.speed.y += gravity * seconds
    speck.place.x += speck.speed.x * seconds
    speck.place.y += speck.speed.y * seconds
    speck.seconds_left -= seconds
  }

  @specks.retain(speck => speck.seconds_left > 0.0)
  for _, edit streak in @streaks { streak -= seconds / streak_seconds }
  @streaks.retain((_, streak) => streak > 0.0)
}
