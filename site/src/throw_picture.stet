// Draws the aim, the hint, and the pebble in the air.
import browser
import math { tau }
import ./camera { Point, top_of }
import ./flight { Flight }
import ./grid { patch }
import ./heap { Heap }
import ./pebble { Pebble }
import ./pen { Pen, disc, line, oval }

const outline = "#4a2c10aa"
const hint_blue = "#1259d6"

pub fn draw_aim(pen: Pen, heap: Heap, pebble: Pebble) {
  for dot in 1..26 {
    point = flight.position(heap, pebble, F64(dot) / 26.0)
    disc(pen, "#4a2c1044", point.x, point.y + 1.0, 2.6)
    disc(pen, "#ffffffcc", point.x, point.y, 2.0)
  }

  for step in patch {
    cell = pebble.target.plus(step)
    if not cell.is_in_box() { continue }
    point = top_of(heap, cell)
    disc(pen, outline, point.x, point.y, 4.2)
    disc(pen, "#fff", point.x, point.y, 3.0)
  }

  (tail, tip) = pebble.arrow()
  points = arrow(top_of(heap, tail), top_of(heap, tip), 12.0)
  for (color, thickness) in [(outline, 6.5), ("#fff", 3.5)] { line(pen, color, thickness, points) }
}

pub fn draw_hint_path(pen: Pen, heap: Heap, pebble: Pebble) {
  for dot in 1..14 {
    point = flight.position(heap, pebble, F64(dot) / 14.0)
    disc(pen, "#fff", point.x, point.y, 5.0)
    disc(pen, hint_blue, point.x, point.y, 3.6)
  }
}

// The player's own aim is white dots, so a hint is blue rings. Its lines are broader too, and still
// show when that aim lies on top of them.
pub fn draw_hint(pen: Pen, heap: Heap, pebble: Pebble) {
  feet = flight.feet(pebble.stance)
  oval(pen, "#ffffff99", feet.x, feet.y - 4.0, 46.0, 17.0)
  for x in [-10.0, 10.0] { oval(pen, hint_blue, feet.x + x, feet.y - 5.0, 6.5, 9.0) }
  (tail, tip) = hint_arrow(heap, pebble)
  for (color, thickness) in [("#fff", 11.0), (hint_blue, 6.5)] {
    ring(pen, color, thickness, Point { ..feet, y: feet.y - 4.0 }, 46.0, 17.0)
    ring(pen, color, thickness, top_of(heap, pebble.target), 24.0, 20.0)
    line(pen, color, thickness + 1.5, arrow(tail, tip, 17.0))
  }
}

// An arrow that runs down a slope can look very short, so this one is stretched to clear its ring.
pub fn hint_arrow(heap: Heap, pebble: Pebble) -> (Point, Point) {
  (tail, tip) = pebble.arrow()
  (from, to) = (top_of(heap, tail), top_of(heap, tip))
  (from, from.toward(to, max(56.0 / from.distance_to(to), 1.0)))
}

fn ring(pen: Pen, color: Str, thickness: F64, middle: Point, across: F64, down: F64) {
  pen.stroke_style = color
  pen.line_width = thickness
  pen.begin_path()
  pen.ellipse(middle.x, middle.y, across, down, 0, 0, tau)
  pen.stroke()
}

// The points of one line, which runs from the tail to the tip and out along each barb.
fn arrow(from: Point, to: Point, barb: F64) -> List<(F64, F64)> {
  angle = (to.y - from.y).atan2(to.x - from.x)
  barbs = [angle - 0.55, angle + 0.55].map(it => (to.x - barb * it.cos(), to.y - barb * it.sin()))
  [(from.x, from.y), (to.x, to.y), barbs[0], (to.x, to.y), barbs[1]]
}

pub fn draw_flight(pen: Pen, heap: Heap, airborne: Flight) {
  target = top_of(heap, airborne.pebble.target)
  oval(pen, "#4a2c1055", target.x, target.y, 9.0 * airborne.progress, 6.0 * airborne.progress)
  point = flight.position(heap, airborne.pebble, airborne.progress)
  draw_pebble(pen, point, 9.0 * airborne.progress)
}

pub fn draw_bounce(pen: Pen, heap: Heap, bounce: Flight) {
  pen.global_alpha = 1.0 - bounce.progress * bounce.progress
  point = flight.bounce_position(heap, bounce.pebble, bounce.progress)
  draw_pebble(pen, point, 6.0 * bounce.progress)
  pen.global_alpha = 1
}

pub fn draw_pebble(pen: Pen, point: Point, spin: F64) {
  pen.save()
  pen.translate(point.x, point.y)
  pen.rotate(spin)
  oval(pen, "#3f4752", 0.0, 0.0, 10.0, 8.0)
  oval(pen, "#7b8694", -0.5, -0.8, 8.5, 6.2)
  oval(pen, "#b5bec9", -3.0, -3.0, 3.0, 1.8)
  pen.restore()
}
