// The picture, and aiming at it. The garden has a canvas of its own, so that it needn't be drawn at
// every frame.
import browser
import page
import ./camera { Point }
import ./garden
import ./keys
import ./pen { fresh_pen }
import ./scene
import ./session { Aim }
import ./stray_presses

// How many of the screen's pixels there are across the picture, and how many of the page's.
var screen_width = 0.0
var page_width = 0

// Where the pointer is while it's over the picture, in the screen's pixels from the window's
// corner. No scroll or zoom changes that.
var pointer: Point? = none

// The pointer that will throw when it's let go.
var held_pointer: Int? = none

fn follow_size(stage: HTMLElement) {
  measure(stage)
  ResizeObserver(_ => measure(stage)).observe(stage)
}

fn measure(stage: HTMLElement) {
  @page_width = stage.client_width
  @screen_width = F64(@page_width) * window.device_pixel_ratio
}

// Where a pinch has put the window's corner, and how many of the screen's pixels make one of the
// page's.
fn zoom() -> (Point, F64) {
  ratio = window.device_pixel_ratio
  pinched = window.visual_viewport else return (Point { x: 0.0, y: 0.0 }, ratio)
  (Point { x: pinched.offset_left, y: pinched.offset_top }, ratio * pinched.scale)
}

fn screen_place(event: PointerEvent) -> Point {
  (corner, scale) = zoom()
  Point { x: (event.client_x - corner.x) * scale, y: (event.client_y - corner.y) * scale }
}

fn pointer_aim() -> Aim? {
  place = try @pointer
  (corner, scale) = zoom()
  box = page.rect("#scene") else panic("the picture is always drawn")
  units = F64(camera.width) / box.width
  :pointer(Point {
    x: (corner.x + place.x / scale - box.x) * units,
    y: (corner.y + place.y / scale - box.y) * units,
  })
}

// The picture can move under a pointer that's still, and the browser then reports no move.
task follow_picture {
  if window.visual_viewport is some(pinched) {
    pinched.on_scroll(_ => aim_again())
    pinched.on_resize(_ => aim_again())
  }

  await page.watch_rect("#scene", _ => aim_again())
}

fn aim_again() {
  if not session.is_aimed_at_cell { session.aim_at(pointer_aim()) }
}

fn is_second_pointer(event: PointerEvent) -> Bool { @held_pointer is some(id) and id != event.id }

// The pointer may only have entered because the picture came to it, so this leaves the keys' aim.
fn enter(event: PointerEvent) {
  if is_second_pointer(event) { return }
  @pointer = screen_place(event)
  aim_again()
}

fn follow(event: PointerEvent) {
  if is_second_pointer(event) { return }
  @pointer = screen_place(event)
  session.aim_at(pointer_aim())
}

fn press(event: PointerEvent) {
  if event.button != 0 or not session.can_throw or @held_pointer is not none { return }
  if stray_presses.repeats_dialog_press(event) { return }
  @held_pointer = event.id
  follow(event)
}

fn release(event: PointerEvent) {
  if @held_pointer != event.id { return }
  follow(event)
  @held_pointer = none
  if event.button == 0 { session.throw() }
}

fn abandon(event: PointerEvent) {
  if is_second_pointer(event) { return }
  @held_pointer = none
  @pointer = none
  aim_again()
}

pub view Stage() {
  task paint_garden {
    restart on @screen_width, scene.restorations

    await next_draw()
    garden.draw(fresh_pen(document.element("canvas#garden"), @screen_width))
  }

  task paint_scene {
    restart on @screen_width,
      @page_width,
      scene.restorations,
      session.game,
      session.stance,
      session.aimed,
      session.hint,
      session.airborne,
      session.bounce,
      session.dust

    await next_draw()
    scene.draw(fresh_pen(document.element("canvas#scene"), @screen_width), @page_width)
  }

  <div class="stage" on.mount={follow_size(element)}>
    <canvas
      id="garden"
      aria-hidden="true"
      on.mount={await scene.count_restorations(element)}
    ></canvas>
    <canvas
      id="scene"
      role="application"
      tabindex="0"
      aria-label="The sand heap. Aim with the arrow keys, and throw with Space."
      aria-busy={session.is_busy}
      class.aiming={session.aimed is not none}
      on.mount={await scene.count_restorations(element)}
      on.keydown={keys.press(event)}
      on.pointerenter={enter(event)}
      on.pointerdown={press(event)}
      on.pointermove={follow(event)}
      on.pointerup={release(event)}
      on.pointercancel={abandon(event)}
      on.pointerleave={abandon(event)}
    ></canvas>
  </div>
}
