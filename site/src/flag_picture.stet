// Draws the flags that show where the toys are.
import browser
import ./camera { Point, top_of }
import ./game { Game }
import ./heap { Heap }
import ./pebble { Pebble }
import ./pen { Pen, line, oval, slab }
import ./throw_picture { hint_arrow }
import ./toy_art { ink }

// A number's font size is this many of the picture's units, unless that's too small on the page.
// The least size in pixels makes the digit itself 11 pixels tall.
const usual_font_size = 17.0
const least_font_pixels = 15.5

// `side` is 1 if the flag flies to the right of its pole, and -1 if it flies to the left.
data Flag { foot: Point, side: F64, font_size: F64 }

fn Flag.width(self) -> F64 { 0.7 * @font_size + 14.0 }

fn Flag.height(self) -> F64 { 0.8 * @font_size + 8.5 }

fn Flag.middle(self) -> Point {
  Point { x: @foot.x + @side * @width() / 2.0, y: @foot.y - 18.0 - @height() / 2.0 }
}

// A flag stands on a hidden toy, moves aside when the toy shows, and turns green when it's clear.
// Those go by the game as it last rested, so that flags don't flicker during a slide.
pub fn draw(pen: Pen, heap: Heap, rested: Game, hinted: Pebble?, page_width: Int) {
  // The picture has no width until it's been measured.
  if page_width == 0 { return }
  font_size = max(usual_font_size, least_font_pixels * F64(camera.width) / F64(page_width))
  for i, toy in rested.toys {
    middle = top_of(heap, toy.place)
    (across, down) = if toy.is_showing(rested.heap) { (33.0, 6.0) } else { (0.0, 0.0) }
    sides = [1.0, -1.0].map(side => {
      Flag { foot: Point { x: middle.x + side * across, y: middle.y + down }, side, font_size }
    })

    // It changes sides if the hint's marks would hide less of its number there.
    flag =
      sides[if overlap(sides[1], heap, hinted) < overlap(sides[0], heap, hinted) { 1 } else { 0 }]
    if toy.is_clear(rested.heap) {
      draw_flag(pen, flag, i + 1, "#1d7a3e", "#fff")
    } else {
      draw_flag(pen, flag, i + 1, "#fff", ink)
    }
  }
}

// Roughly how far the hint's ring and arrow reach into the flag.
fn overlap(flag: Flag, heap: Heap, hinted: Pebble?) -> F64 {
  pebble = hinted else return 0.0
  (aim, tip) = (top_of(heap, pebble.target), hint_arrow(heap, pebble).1)
  marks = [(aim, 28.0), (aim.toward(tip, 0.5), 10.0), (tip, 16.0)]
  marks.sum(
    ((point, size)) => max(size + flag.width() / 2.0 - point.distance_to(flag.middle()), 0.0)
  )
}

fn draw_flag(pen: Pen, flag: Flag, number: Int, paper: Str, print: Str) {
  (foot, middle, width, height) = (flag.foot, flag.middle(), flag.width(), flag.height())
  (left, top) = (middle.x - width / 2.0, middle.y - height / 2.0)
  oval(pen, "#4a2c1044", foot.x + 2.0, foot.y, 7.0, 3.0)
  slab(pen, ink, left - 1.0, top - 1.0, width + 2.0, height + 2.0, rounding: 4.0)
  slab(pen, paper, left, top, width, height, rounding: 3.0)
  line(pen, ink, 2.5, [(foot.x, foot.y), (foot.x, top - 2.0)])
  pen.fill_style = print
  pen.font = "bold {flag.font_size}px system-ui, sans-serif"
  pen.text_align = :center
  pen.fill_text("{number}", middle.x + 0.5 * flag.side, middle.y + 0.36 * flag.font_size)
}
