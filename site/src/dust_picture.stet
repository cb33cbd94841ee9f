// Draws the flying sand, and the sand that's been spilled.
import browser
import ./camera { lawn_drop, rim_radius }
import ./dust { Dust }
import ./grid { Cell }
import ./pen { Pen }

pub fn draw_specks(pen: Pen, dust: Dust) {
  for (is_dark, color) in [(true, "#9c6f38"), (false, "#fff6d8")] {
    pen.fill_style = color
    for speck in dust.specks {
      size = min(1.0 + 7.0 * speck.seconds_left, 2.8)
      if speck.is_dark == is_dark { pen.fill_rect(speck.place.x, speck.place.y, size, size) }
    }
  }
}

pub fn draw_piles(pen: Pen, dust: Dust) {
  for cell in dust.piles.keys().sorted_by(it => it.y) { draw_pile(pen, cell, dust.piles[cell]) }
}

fn draw_pile(pen: Pen, cell: Cell, grains: Int) {
  angle = F64(cell.y).atan2(F64(cell.x))
  reach = rim_radius + 1.7
  foot = camera.project(reach * angle.cos(), reach * angle.sin(), 0.0)
  draw_mound(pen, foot.x, foot.y + lawn_drop, 3.8 * F64(grains).cbrt())
}

fn draw_mound(pen: Pen, x: F64, y: F64, size: F64) {
  light = pen.create_linear_gradient(x - 0.5 * size, 0, x + size, 0)
  light.add_color_stop(0, "#f8dc9a")
  light.add_color_stop(1, "#c9a464")
  pen.fill_style = light
  pen.begin_path()
  pen.move_to(x - size, y)
  pen.bezier_curve_to(x, y - size, x, y - size, x + size, y)
  pen.bezier_curve_to(x + size, y + 0.45 * size, x - size, y + 0.45 * size, x - size, y)
  pen.fill()
}
