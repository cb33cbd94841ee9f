// Draws the toys in the heap.
import browser
import math { tau }
import ./camera { top_of }
import ./dust_picture { draw_mound }
import ./grid { patch }
import ./heap { Heap }
import ./pen { Pen, oval }
import ./toy { Kind, Toy }
import ./toy_art { art_size, ink }

const hole_radius = 12.0
const hole_places: List<(F64, F64)> = patch.map(step => (16.0 * F64(step.x), 15.0 * F64(step.y)))

pub fn draw(pen: Pen, heap: Heap, toys: [Toy]) {
  for toy in toys {
    if toy.is_showing(heap) { draw_toy(pen, heap, toy) } else { mark_cells(pen, heap, toy) }
  }
}

fn mark_cells(pen: Pen, heap: Heap, toy: Toy) {
  for step in patch {
    point = top_of(heap, toy.place.plus(step))
    oval(pen, "#4a2c1055", point.x, point.y, 2.2, 1.8)
  }
}

fn draw_toy(pen: Pen, heap: Heap, toy: Toy) {
  middle = top_of(heap, toy.place)
  pen.save()
  pen.translate(middle.x, middle.y)
  if toy.is_clear(heap) {
    oval(pen, "#4a2c1033", 3.0, 25.0, 29.0, 8.0)
    draw_art(pen, toy.kind)
  } else {
    draw_peeking(pen, toy.kind, toy.cover(heap))
  }

  pen.restore()
}

// A covered corner may hide none of the drawing, so each covered cell gets a mound as well.
fn draw_peeking(pen: Pen, kind: Kind, cover: [Int]) {
  pen.save()
  dig_holes(pen, cover)
  draw_art(pen, kind)
  pen.restore()
  for i, (x, y) in hole_places {
    if cover[i] > 0 { draw_mound(pen, x, y + 3.0, min(8.0 + F64(cover[i]), 13.0)) }
  }
}

// Opens a dark hole in the sand for each cell that's clear, and keeps the pen inside those holes.
fn dig_holes(pen: Pen, cover: [Int]) {
  pen.begin_path()
  for i, (x, y) in hole_places {
    if cover[i] > 0 { continue }
    pen.move_to(x + hole_radius, y)
    pen.arc(x, y, hole_radius, 0, tau)
  }

  pen.stroke_style = "#fff0c488"
  pen.line_width = 5
  pen.stroke()
  pen.fill_style = "#b48c55"
  pen.fill()
  pen.clip()
}

fn draw_art(pen: Pen, kind: Kind) {
  pen.translate(-art_size / 2.0, -art_size / 2.0)
  pen.stroke_style = ink
  pen.line_width = 1.8
  pen.line_join = :round
  for shape in toy_art.shapes(kind) {
    path = Path2D(shape.path)
    pen.fill_style = shape.color
    pen.fill(path)
    pen.stroke(path)
  }
}
