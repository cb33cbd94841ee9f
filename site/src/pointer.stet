// Aiming and throwing with a mouse or a finger.
import browser
import page
import ./aim { Aim }
import ./camera { Point }
import ./session
import ./stray_presses

// Where the pointer is while it's over the picture, in the screen's pixels from the window's
// corner. No scroll or zoom changes that.
var last_place: Point? = none

// The pointer that will throw when it's let go.
var held_pointer: Int? = none

// Where a pinch has put the window's corner, and how many of the screen's pixels make one of the
// page's.
fn zoom() -> (Point, F64) {
  ratio = window.device_pixel_ratio
  pinched = window.visual_viewport else return (Point { x: 0.0, y: 0.0 }, ratio)
  (Point { x: pinched.offset_left, y: pinched.offset_top }, ratio * pinched.scale)
}

fn screen_place(event: PointerEvent) -> Point {
  (corner, scale) = zoom()
  Point { x: (event.client_x - corner.x) * scale, y: (event.client_y - corner.y) * scale }
}

fn pointer_aim() -> Aim? {
  place = try @last_place
  (corner, scale) = zoom()
  box = page.rect("#scene") else panic("the picture is always drawn")
  units = F64(camera.width) / box.width
  :pointer(Point {
    x: (corner.x + place.x / scale - box.x) * units,
    y: (corner.y + place.y / scale - box.y) * units,
  })
}

// The picture can move under a pointer that's still, and the browser then reports no move.
task follow_picture {
  if window.visual_viewport is some(pinched) {
    pinched.on_scroll(_ => aim_again())
    pinched.on_resize(_ => aim_again())
  }

  await page.watch_rect("#scene", _ => aim_again())
}

fn aim_again() {
  if not aim.is_at_cell { aim.point_at(pointer_aim()) }
}

fn is_second_pointer(event: PointerEvent) -> Bool { @held_pointer is some(id) and id != event.id }

// The pointer may only have entered because the picture came to it, so this leaves the keys' aim.
pub fn enter(event: PointerEvent) {
  if is_second_pointer(event) { return }
  @last_place = screen_place(event)
  aim_again()
}

pub fn follow(event: PointerEvent) {
  if is_second_pointer(event) { return }
  @last_place = screen_place(event)
  aim.point_at(pointer_aim())
}

pub fn press(event: PointerEvent) {
  if event.button != 0 or not session.can_throw or @held_pointer is not none { return }
  if stray_presses.repeats_dialog_press(event) { return }
  @held_pointer = event.id
  follow(event)
}

pub fn lift(event: PointerEvent) {
  if @held_pointer != event.id { return }
  follow(event)
  @held_pointer = none
  if event.button == 0 { aim.throw() }
}

pub fn abandon(event: PointerEvent) {
  if is_second_pointer(event) { return }
  @held_pointer = none
  @last_place = none
  aim_again()
}
