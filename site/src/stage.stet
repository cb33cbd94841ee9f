// The picture's two canvases. The garden has its own, so that it needn't be drawn at every frame.
import browser
import ./aim
import ./animation
import ./garden
import ./keys
import ./pen { fresh_pen }
import ./pointer
import ./scene
import ./session

// How many of the screen's pixels there are across the picture, and how many of the page's.
var screen_width = 0.0
var page_width = 0

fn follow_size(stage: HTMLElement) {
  measure(stage)
  ResizeObserver(_ => measure(stage)).observe(stage)
}

fn measure(stage: HTMLElement) {
  @page_width = stage.client_width
  @screen_width = F64(@page_width) * window.device_pixel_ratio
}

pub view Stage() {
  task paint_garden {
    restart on @screen_width, scene.restorations

    await next_draw()
    garden.draw(fresh_pen(document.element("canvas#garden"), @screen_width))
  }

  task paint_scene {
    restart on @screen_width,
      @page_width,
      scene.restorations,
      session.game,
      aim.stance,
      aim.next_throw,
      session.hint,
      animation.airborne,
      animation.bounce,
      animation.dust

    await next_draw()
    scene.draw(fresh_pen(document.element("canvas#scene"), @screen_width), @page_width)
  }

  <div class="stage" on.mount={follow_size(element)}>
    <canvas
      id="garden"
      aria-hidden="true"
      on.mount={await scene.count_restorations(element)}
    ></canvas>
    <canvas
      id="scene"
      role="application"
      tabindex="0"
      aria-label="The sand heap. Aim with the arrow keys, and throw with Space."
      aria-busy={session.is_busy}
      class.aiming={aim.next_throw is not none}
      on.mount={await scene.count_restorations(element)}
      on.keydown={keys.press(event)}
      on.pointerenter={pointer.enter(event)}
      on.pointerdown={pointer.press(event)}
      on.pointermove={pointer.follow(event)}
      on.pointerup={pointer.lift(event)}
      on.pointercancel={pointer.abandon(event)}
      on.pointerleave={pointer.abandon(event)}
    ></canvas>
  </div>
}
