// Draws the toys in the heap.
import browser
import ./camera { mix, top_of }
import ./grid { patch }
import ./heap { Heap }
import ./pen { Pen, disc, oval }
import ./toy { Kind, Toy }
import ./toy_art { art_size, ink }

// How far a drift runs to each side of a toy that's peeking out, and the grains that it has dropped
// beyond its edge.
const drift_reach = 40.0

const loose_grains = [
  (-16.0, -6.0), (-9.0, -9.0), (-5.0, -4.5), (2.0, -3.0), (7.0, -7.0), (13.0, -5.0),
]

pub fn draw(pen: Pen, heap: Heap, toys: [Toy]) {
  for toy in toys {
    if toy.is_showing(heap) { draw_toy(pen, heap, toy) } else { mark_cells(pen, heap, toy) }
  }
}

fn mark_cells(pen: Pen, heap: Heap, toy: Toy) {
  for step in patch {
    point = top_of(heap, toy.place.plus(step))
    oval(pen, "#4a2c1055", point.x, point.y, 2.2, 1.8)
  }
}

fn draw_toy(pen: Pen, heap: Heap, toy: Toy) {
  middle = top_of(heap, toy.place)
  pen.save()
  pen.translate(middle.x, middle.y)
  if toy.is_clear(heap) {
    oval(pen, "#4a2c1033", 3.0, 25.0, 29.0, 8.0)
    draw_art(pen, toy.kind)
  } else {
    draw_peeking(pen, toy.kind, toy.cover(heap))
  }

  pen.restore()
}

// A drift lies over the toy from the side of its covered cells, and reaches farther the more of
// them there are. It keeps near the middle, since a corner may have none of the drawing in it.
fn draw_peeking(pen: Pen, kind: Kind, cover: [Int]) {
  var (across, down, covered) = (0, 0, 0)
  for i, step in patch {
    if cover[i] == 0 { continue }
    across += step.x
    down += step.y
    covered += 1
  }

  // After this turn the drift comes from below. That's also where an even cover puts it.
  turn = F64(-across).atan2(F64(down))
  edge = mix(13.0, -8.0, F64(covered - 1) / 7.0)

  // The buried part shows faintly, so that the toy keeps its shape.
  pen.save()
  pen.global_alpha = 0.14
  draw_art(pen, kind)
  pen.restore()

  pen.save()
  pen.rotate(turn)
  trace_edge(pen, edge)
  pen.line_to(drift_reach, -art_size)
  pen.line_to(-drift_reach, -art_size)
  pen.clip()
  pen.rotate(-turn)
  draw_art(pen, kind)
  pen.restore()

  pen.rotate(turn)
  draw_drift(pen, edge)
}

// Starts a path along the drift's wavy edge, from left to right.
fn trace_edge(pen: Pen, edge: F64) {
  pen.begin_path()
  pen.move_to(-drift_reach, edge + 9.0)
  pen.bezier_curve_to(-26.0, edge + 6.0, -22.0, edge - 4.0, -11.0, edge - 2.0)
  pen.bezier_curve_to(-3.0, edge - 1.0, 0.0, edge + 4.0, 8.0, edge + 1.0)
  pen.bezier_curve_to(22.0, edge - 5.0, 26.0, edge + 6.0, drift_reach, edge + 9.0)
}

// The drift casts a shadow on the toy, has a sunlit crest, and fades into the heap behind that.
fn draw_drift(pen: Pen, edge: F64) {
  shadow = pen.create_linear_gradient(-drift_reach, 0, drift_reach, 0)
  for (at, color) in [
    (0.0, "#6b441800"), (0.3, "#6b441888"), (0.7, "#6b441888"), (1.0, "#6b441800"),
  ] {
    shadow.add_color_stop(at, color)
  }

  pen.stroke_style = shadow
  pen.line_width = 2.5
  trace_edge(pen, edge - 1.0)
  pen.stroke()

  crest = pen.create_radial_gradient(0, edge - 14.0, 14, 0, edge - 14.0, 42)
  crest.add_color_stop(0, "#fbe3a6")
  crest.add_color_stop(1, "#fbe3a600")
  pen.fill_style = crest
  trace_edge(pen, edge)
  pen.quadratic_curve_to(0, edge + 50.0, -drift_reach, edge + 9.0)
  pen.fill()
  for (x, y) in loose_grains { disc(pen, "#f3d594", x, edge + y, 1.1) }
}

fn draw_art(pen: Pen, kind: Kind) {
  pen.translate(-art_size / 2.0, -art_size / 2.0)
  pen.stroke_style = ink
  pen.line_width = 1.8
  pen.line_join = :round
  for shape in toy_art.shapes(kind) {
    path = Path2D(shape.path)
    pen.fill_style = shape.color
    pen.fill(path)
    pen.stroke(path)
  }
}
