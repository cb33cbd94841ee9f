// Short ways to draw the shapes that the scene is made of.
import browser
import math { tau }
import ./camera

pub type Pen = CanvasRenderingContext2D

// A pen for a canvas that isn't on the page.
pub fn scratch_pen(width: Int, height: Int) -> Pen {
  canvas = document.create_element("canvas")
  canvas.width = width
  canvas.height = height
  canvas.get_context("2d") else panic("a new canvas has a 2D context")
}

// Wipes a canvas, gives it a pixel for each one on the screen, and returns a pen that draws on it
// in the picture's units.
pub fn fresh_pen(canvas: HTMLCanvasElement, screen_width: F64) -> Pen {
  width = screen_width.to_int_clamped(camera.width / 2, 2 * camera.width)
  if canvas.width != width {
    canvas.width = width
    canvas.height = width * camera.height / camera.width
  }

  pen = canvas.get_context("2d") else panic("this canvas is only drawn on in 2D")
  scale = F64(width) / F64(camera.width)
  pen.set_transform(scale, 0, 0, scale, 0, 0)
  pen.clear_rect(0, 0, camera.width, camera.height)
  pen.line_cap = :round
  pen.line_join = :round
  pen
}

pub fn oval(pen: Pen, color: Str, x: F64, y: F64, across: F64, down: F64) {
  pen.fill_style = color
  pen.begin_path()
  pen.ellipse(x, y, across, down, 0, 0, tau)
  pen.fill()
}

pub fn disc(pen: Pen, color: Str, x: F64, y: F64, radius: F64) {
  oval(pen, color, x, y, radius, radius)
}

pub fn slab(pen: Pen, color: Str, x: F64, y: F64, width: F64, height: F64, rounding: F64 = 0.0) {
  pen.fill_style = color
  pen.begin_path()
  pen.round_rect(x, y, width, height, rounding)
  pen.fill()
}

pub fn line(pen: Pen, color: Str, thickness: F64, points: [(F64, F64)]) {
  pen.stroke_style = color
  pen.line_width = thickness
  pen.begin_path()
  for (x, y) in points { pen.line_to(x, y) }
  pen.stroke()
}
