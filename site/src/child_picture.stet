// Draws the child from behind, in a sun hat.
import browser
import ./camera { Point }
import ./flight { hand }
import ./pen { Pen, disc, line, oval, slab }
import ./throw_picture { draw_pebble }

const skin = "#d79a6b"
const shirt = "#e5383b"

pub fn draw(pen: Pen, feet: Point, has_pebble: Bool) {
  pen.save()
  pen.translate(feet.x, feet.y)
  oval(pen, "#1f4a2440", 8.0, -1.0, 36.0, 8.0)
  draw_legs(pen)
  draw_arms(pen, has_pebble)
  slab(pen, shirt, -20.0, -74.0, 40.0, 42.0, rounding: 11.0)
  for y in [-62.0, -53.0, -44.0] { slab(pen, "#fff", -20.0, y, 40.0, 4.0) }
  draw_head(pen)
  pen.restore()
}

fn draw_legs(pen: Pen) {
  for x in [-10.0, 10.0] {
    line(pen, skin, 11.0, [(x, -28.0), (x, -10.0)])
    slab(pen, "#ffd23f", x - 7.5, -14.0, 15.0, 14.0, rounding: 4.0)
    slab(pen, "#27599e", x - 10.0, -40.0, 20.0, 19.0, rounding: 4.0)
  }
}

// The throwing arm is held out with a pebble, and otherwise it's still following through.
fn draw_arms(pen: Pen, has_pebble: Bool) {
  line(pen, skin, 9.0, [(-17.0, -66.0), (-28.0, -54.0), (-28.0, -42.0)])
  if has_pebble {
    line(pen, skin, 9.0, [(17.0, -66.0), (32.0, -60.0), (hand.x, hand.y + 7.0)])
    draw_pebble(pen, hand, 0.0)
  } else {
    line(pen, skin, 9.0, [(17.0, -66.0), (31.0, -82.0), (35.0, -102.0)])
  }
}

fn draw_head(pen: Pen) {
  disc(pen, "#5a3620", 0.0, -86.0, 19.0)
  oval(pen, "#c79a3e", 0.0, -89.0, 31.0, 14.0)
  oval(pen, "#f6d77c", 0.0, -91.0, 30.0, 13.0)
  oval(pen, "#27599e", 0.0, -96.0, 18.0, 11.0)
  oval(pen, "#fbe49d", 0.0, -101.0, 17.0, 11.0)
}
