// Draws the aim, and the pebble in the air.
import browser
import ./camera { Point, top_of }
import ./flight { Flight }
import ./grid { patch }
import ./heap { Heap }
import ./pebble { Pebble }
import ./pen { Pen, disc, line, oval }

const outline = "#4a2c10aa"

pub fn draw_aim(pen: Pen, heap: Heap, pebble: Pebble) {
  for dot in 1..26 {
    point = flight.position(heap, pebble, F64(dot) / 26.0)
    disc(pen, "#4a2c1044", point.x, point.y + 1.0, 2.6)
    disc(pen, "#ffffffcc", point.x, point.y, 2.0)
  }

  for step in patch {
    cell = pebble.target.plus(step)
    if not cell.is_in_box() { continue }
    point = top_of(heap, cell)
    disc(pen, outline, point.x, point.y, 4.2)
    disc(pen, "#fff", point.x, point.y, 3.0)
  }

  (tail, tip) = pebble.arrow()
  draw_arrow(pen, top_of(heap, tail), top_of(heap, tip))
}

fn draw_arrow(pen: Pen, from: Point, to: Point) {
  angle = (to.y - from.y).atan2(to.x - from.x)
  barbs = [angle - 0.55, angle + 0.55].map(it => (to.x - 12.0 * it.cos(), to.y - 12.0 * it.sin()))
  for (color, thickness) in [(outline, 6.5), ("#fff", 3.5)] {
    line(pen, color, thickness, [(from.x, from.y), (to.x, to.y), barbs[0], (to.x, to.y), barbs[1]])
  }
}

pub fn draw_flight(pen: Pen, heap: Heap, airborne: Flight) {
  target = top_of(heap, airborne.pebble.target)
  oval(pen, "#4a2c1055", target.x, target.y, 9.0 * airborne.progress, 6.0 * airborne.progress)
  point = flight.position(heap, airborne.pebble, airborne.progress)
  draw_pebble(pen, point, 9.0 * airborne.progress)
}

pub fn draw_bounce(pen: Pen, heap: Heap, bounce: Flight) {
  pen.global_alpha = 1.0 - bounce.progress * bounce.progress
  point = flight.bounce_position(heap, bounce.pebble, bounce.progress)
  draw_pebble(pen, point, 6.0 * bounce.progress)
  pen.global_alpha = 1
}

pub fn draw_pebble(pen: Pen, point: Point, spin: F64) {
  pen.save()
  pen.translate(point.x, point.y)
  pen.rotate(spin)
  oval(pen, "#3f4752", 0.0, 0.0, 10.0, 8.0)
  oval(pen, "#7b8694", -0.5, -0.8, 8.5, 6.2)
  oval(pen, "#b5bec9", -3.0, -3.0, 3.0, 1.8)
  pen.restore()
}
