// Draws everything that moves, from the back to the front.
import browser
import ./aim
import ./animation
import ./camera
import ./child_picture
import ./dust_picture
import ./flag_picture
import ./flight
import ./grid { Cell }
import ./heap { Heap }
import ./pen { Pen, scratch_pen }
import ./sand_picture
import ./session
import ./throw_picture
import ./toy_picture

// The sand is the slow part to paint, so its picture is kept until it moves.
var sand_pen = scratch_pen(camera.width, camera.height)
var sand_image = ImageData(camera.width, camera.height)
var painted: (Heap, Map<Cell, F64>)? = none

// A browser that resets its graphics hands each canvas back blank, in its own time. The whole
// picture has to be drawn again whenever this changes.
pub var restorations = 0

pub fn count_restorations(canvas: HTMLCanvasElement) {
  loop {
    _ = await canvas.next_contextrestored()
    @painted = none
    @restorations += 1
  }
}

task follow_sand_canvas { await count_restorations(@sand_pen.canvas) }

// `page_width` is the picture's width in CSS pixels.
pub fn draw(pen: Pen, page_width: Int) {
  heap = session.game.heap
  draw_sand(pen, heap, animation.dust.streaks)
  dust_picture.draw_piles(pen, animation.dust)
  toy_picture.draw(pen, heap, session.game.toys)
  if session.hint is some(hint) { throw_picture.draw_hint_path(pen, heap, hint.pebble) }
  flag_picture.draw(pen, heap, session.rested, session.hint?.pebble, page_width)
  dust_picture.draw_specks(pen, animation.dust)
  if animation.bounce is some(bounce) { throw_picture.draw_bounce(pen, heap, bounce) }
  if session.hint is some(hint) { throw_picture.draw_hint(pen, heap, hint.pebble) }
  if aim.next_throw is some(pebble) { throw_picture.draw_aim(pen, heap, pebble) }
  if animation.airborne is some(airborne) { throw_picture.draw_flight(pen, heap, airborne) }
  child_picture.draw(pen, flight.feet(aim.stance), session.can_throw)
}

fn draw_sand(pen: Pen, heap: Heap, streaks: Map<Cell, F64>) {
  if @painted != (heap, streaks) {
    @sand_image.data.update((edit pixels) => sand_picture.paint(edit pixels, heap, streaks))
    @sand_pen.put_image_data(@sand_image, 0, 0)
    @painted = (heap, streaks)
  }

  pen.draw_image(@sand_pen.canvas, 0, 0)
}
