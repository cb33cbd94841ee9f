// The scenery around the heap, which never changes.
import browser
import math { pi, tau }
import random { Rng }
import ./camera { cell_depth, cell_width, lawn_drop, origin, rim_radius }
import ./pen { Pen, disc, line, oval, slab }

const width = F64(camera.width)
const height = F64(camera.height)
const lawn_top = origin.y + lawn_drop
const fence_top = 132.0

pub fn draw(pen: Pen) {
  var rng = random.new(3)
  draw_sky(pen)
  draw_hedge(pen, edit rng)
  draw_fence(pen, edit rng)
  draw_lawn(pen, edit rng)
  draw_sunflower(pen, 26.0, 196.0)
  draw_sunflower(pen, 76.0, 232.0)
  draw_sunflower(pen, 966.0, 214.0)
  draw_box(pen)
}

fn fill_band(pen: Pen, top: F64, bottom: F64, top_color: Str, bottom_color: Str) {
  wash = pen.create_linear_gradient(0, top, 0, bottom)
  wash.add_color_stop(0, top_color)
  wash.add_color_stop(1, bottom_color)
  pen.fill_style = wash
  pen.fill_rect(0, top, width, bottom - top)
}

fn draw_sky(pen: Pen) {
  fill_band(pen, 0.0, 200.0, "#a5d9f3", "#eef8f1")
  disc(pen, "#fff7d055", 96.0, 44.0, 62.0)
  disc(pen, "#fff3b8", 96.0, 44.0, 34.0)
  for (x, y) in [(286.0, 52.0), (716.0, 40.0), (900.0, 66.0)] {
    slab(pen, "#fff", x - 48.0, y - 4.0, 100.0, 20.0, rounding: 10.0)
    disc(pen, "#fff", x - 14.0, y - 5.0, 19.0)
    disc(pen, "#fff", x + 16.0, y - 1.0, 14.0)
  }
}

fn draw_hedge(pen: Pen, edit rng: Rng) {
  for (color, top) in [("#9ccb8c", 126.0), ("#6cab72", 152.0)] {
    for bush in 0..22 {
      disc(pen, color, F64(bush) * 48.0, top + 26.0 * rng.float(), 30.0 + 14.0 * rng.float())
    }
  }

  slab(pen, "#2f6a68", 0.0, fence_top + 24.0, width, lawn_top)
}

fn draw_fence(pen: Pen, edit rng: Rng) {
  for plank in 0..25 {
    x = F64(plank) * 40.0 + 1.5
    paint = "hsl(184 32% {49 + rng.below(5)}%)"
    slab(pen, paint, x, fence_top + 5.0 * rng.float(), 37.0, lawn_top, rounding: 16.0)
    for y in [fence_top + 44.0, lawn_top - 48.0] { disc(pen, "#2f6a6888", x + 18.5, y, 1.8) }
  }

  fill_band(pen, lawn_top - 130.0, lawn_top, "#12393d00", "#12393d44")
}

fn draw_lawn(pen: Pen, edit rng: Rng) {
  fill_band(pen, lawn_top, height, "#65a354", "#8fc567")
  for tuft in 0..520 {
    (x, y) = (width * rng.float(), camera.mix(lawn_top + 2.0, height, rng.float()))
    if tuft % 12 == 0 {
      draw_flower(pen, x, y, 5.0, "#fff", "#f7c531")
    } else {
      line(pen, "#3f854055", 1.5, [(x - 3.0, y - 6.0), (x, y), (x + 2.0, y - 8.0)])
    }
  }
}

fn draw_sunflower(pen: Pen, x: F64, y: F64) {
  line(pen, "#356f3c", 4.0, [(x, y), (x + 3.0, lawn_top)])
  oval(pen, "#7cbb5c", x - 11.0, y + 52.0, 12.0, 5.5)
  oval(pen, "#7cbb5c", x + 14.0, y + 70.0, 12.0, 5.5)
  draw_flower(pen, x, y, 23.0, "#ffd23f", "#6b4226")
}

fn draw_flower(pen: Pen, x: F64, y: F64, size: F64, petals: Str, middle: Str) {
  for petal in 0..10 {
    angle = tau * F64(petal) / 10.0
    disc(pen, petals, x + 0.7 * size * angle.cos(), y + 0.7 * size * angle.sin(), 0.28 * size)
  }

  disc(pen, middle, x, y, 0.5 * size)
}

// The box is edged with upright logs, which are drawn from the back so that they overlap properly.
fn draw_box(pen: Pen) {
  edge = rim_radius + 0.45
  draw_half_oval(pen, "#1f4a2440", origin.x + 12.0, lawn_top, edge + 1.0, edge + 1.8)
  draw_half_oval(pen, "#82522f", origin.x, origin.y, edge, edge)

  for log in 0..=33 {
    angle = pi / 2.0 * F64(log) / 33.0
    for side in [-1.0, 1.0] {
      top = camera.project(side * edge * angle.cos(), edge * angle.sin(), 0.0)
      bark = if log % 2 == 0 { "#93603a" } else { "#82522f" }
      slab(pen, bark, top.x - 11.0, top.y - 4.0, 22.0, lawn_drop + 9.0, rounding: 6.0)
      oval(pen, "#c9965f", top.x, top.y, 11.0, 6.5)
      oval(pen, "#b9844f", top.x, top.y, 5.5, 3.0)
    }
  }
}

fn draw_half_oval(pen: Pen, color: Str, x: F64, y: F64, cells_across: F64, cells_deep: F64) {
  pen.fill_style = color
  pen.begin_path()
  pen.ellipse(x, y, cells_across * cell_width, cells_deep * cell_depth, 0, 0, pi)
  pen.fill()
}
