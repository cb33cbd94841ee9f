// Each toy's drawing, in a square of 64 units. The canvas and the lists both use these SVG paths.
import ./toy { Kind }

pub const art_size = 64.0
pub const ink: Literal = "#3b2a22"

const red: Literal = "#e5383b"
const yellow: Literal = "#ffd23f"
const blue: Literal = "#2f7fe0"
const green: Literal = "#3fae5a"
const white: Literal = "#ffffff"
const glass: Literal = "#bfe9ff"
const steel: Literal = "#a9bccb"
const fur: Literal = "#9a5b2e"
const cream: Literal = "#f3d3a5"

pub data Shape { color: Literal, path: Text }

fn shape(color: Literal, path: Str) -> Shape { Shape { color, path } }

fn circle(color: Literal, x: Int, y: Int, radius: F64) -> Shape {
  half_turn = "a{radius} {radius} 0 1 0"
  shape(color, "M{F64(x) - radius} {y}{half_turn} {2.0 * radius} 0{half_turn} {-2.0 * radius} 0z")
}

fn block(color: Literal, x: Int, y: Int, width: Int, height: Int) -> Shape {
  shape(color, "M{x} {y}h{width}v{height}h{-width}z")
}

pub fn shapes(kind: Kind) -> List<Shape> {
  match kind {
    :duck => [
      shape("#ff7b1c", "M48 17q8 2 13 1q-1 9-13 8z"),
      shape(yellow, "M4 27q9 8 22 6h20q10 5 8 13t-14 11H24Q5 55 4 27z"),
      circle(yellow, 38, 20, 13.0),
      shape("#f5b400", "M19 41h19q0 9-9 9q-7 0-10-9z"),
      circle(ink, 42, 17, 1.5),
    ]
    :car => [
      shape(red, "M3 45v-9q0-5 7-6l6-12q2-4 6-4h16q4 0 6 4l6 11q11 2 11 9v7z"),
      shape(glass, "M17 29l4-10h8v10zM34 29V19h5l5 10z"),
      circle(yellow, 56, 36, 2.5),
      circle(ink, 17, 46, 7.5),
      circle(ink, 47, 46, 7.5),
      circle(white, 17, 46, 4.0),
      circle(white, 47, 46, 4.0),
    ]
    :robot => [
      shape(steel, "M19 31L7 39l3 6l9-6zM45 33l8-10l5 4l-13 14zM32 6v6"),
      block(steel, 21, 48, 8, 12),
      block(steel, 35, 48, 8, 12),
      block(blue, 18, 30, 28, 20),
      block(steel, 20, 12, 24, 18),
      circle(red, 32, 5, 3.0),
      circle(white, 27, 19, 3.0),
      circle(white, 37, 19, 3.0),
      shape(ink, "M28 26h8"),
      circle(yellow, 32, 40, 5.0),
    ]
    :ball => [
      circle(white, 32, 32, 26.0),
      shape(red, "M32 6a26 26 0 0 0 0 52C10 48 10 16 32 6z"),
      shape(blue, "M32 6a26 26 0 0 1 0 52C54 48 54 16 32 6z"),
      shape(yellow, "M32 6C23 18 23 46 32 58C41 46 41 18 32 6z"),
      circle(white, 32, 9, 3.5),
    ]
    :boat => [
      shape(white, "M30 44V4q20 13 25 34H30"),
      shape(red, "M26 13v25H8z"),
      shape(blue, "M3 44h58q-4 14-15 15H18Q7 58 3 44z"),
      circle(white, 21, 51, 2.8),
      circle(white, 32, 51, 2.8),
      circle(white, 43, 51, 2.8),
    ]
    :dinosaur => [
      shape(yellow, "M14 34l-1-10l8 4l3-10l6 8l6-7l3 11z"),
      shape(
        green,
        "M2 34q6 5 10 2q9-13 26-8V15q0-10 11-10q12 1 12 9q0 7-11 7v17q0 8-5 11v10h-9v-8H26v8h-9V49Q5 47 2 34z",
      ),
      circle(ink, 49, 12, 1.3),
      circle(yellow, 25, 38, 2.8),
      circle(yellow, 35, 41, 2.8),
    ]
    :rocket => [
      shape("#ff7b1c", "M26 48q0 9 6 14q6-5 6-14z"),
      shape(red, "M21 30Q8 38 9 55l14-8zM43 30q13 8 12 25l-14-8z"),
      shape(white, "M32 2C16 15 17 34 23 49h18C47 34 48 15 32 2z"),
      shape(red, "M32 2q-7 6-10 14h20q-3-8-10-14z"),
      circle(blue, 32, 29, 6.5),
    ]
    :teddy => [
      circle(fur, 19, 9, 6.0),
      circle(fur, 45, 9, 6.0),
      circle(fur, 14, 38, 6.0),
      circle(fur, 50, 38, 6.0),
      circle(fur, 32, 44, 15.0),
      circle(cream, 32, 47, 7.5),
      circle(fur, 17, 54, 7.0),
      circle(fur, 47, 54, 7.0),
      circle(fur, 32, 19, 14.0),
      circle(cream, 32, 24, 6.0),
      circle(ink, 26, 16, 1.0),
      circle(ink, 38, 16, 1.0),
      circle(ink, 32, 23, 1.2),
      shape(red, "M24 31l16 8v-8l-16 8z"),
    ]
  }
}

pub view ToyIcon(kind: Kind) {
  <svg
    viewBox="0 0 64 64"
    aria-hidden="true"
    stroke={ink}
    stroke-width="1.8"
    stroke-linejoin="round"
  >
    for i, part in shapes(kind) key i { <path fill={part.color} d={part.path}/> }
  </svg>
}
