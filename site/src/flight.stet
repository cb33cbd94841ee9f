// A pebble's path through the picture.
import ./camera { Point }
import ./heap { Heap }
import ./pebble { Pebble, Stance }

const flight_seconds = 0.7

// Where the child holds the pebble, measured from their feet.
pub const hand = Point { x: 38.0, y: -80.0 }

// `progress` runs from 0 to 1, over the throw or over the bounce that follows it.
pub data Flight { pebble: Pebble, progress: F64 = 0.0 }

// Gives none once it's over.
pub fn Flight.after(self, seconds: F64) -> Flight? {
  progress = @progress + seconds / flight_seconds
  if progress < 1.0 { Flight { ..self, progress } } else { none }
}

pub fn feet(stance: Stance) -> Point {
  place = camera.project(F64(stance.x), F64(stance.y), 0.0)
  Point { ..place, y: place.y + camera.lawn_drop }
}

pub fn position(heap: Heap, pebble: Pebble, progress: F64) -> Point {
  start = Point { x: feet(pebble.stance).x + hand.x, y: feet(pebble.stance).y + hand.y }
  target = camera.top_of(heap, pebble.target)
  below = start.toward(target, progress)
  rise = 50.0 + 0.26 * start.distance_to(target)
  Point { ..below, y: below.y - 4.0 * rise * progress * (1.0 - progress) }
}

// After it lands, a pebble hops on in the same direction.
pub fn bounce_position(heap: Heap, pebble: Pebble, progress: F64) -> Point {
  target = camera.top_of(heap, pebble.target)
  Point {
    x: target.x + 24.0 * F64(pebble.forward().x) * progress,
    y: target.y - 170.0 * progress * (1.3 - progress),
  }
}
