// The picture. The garden has a canvas of its own, so that it needn't be drawn at every frame.
import browser
import ./camera
import ./garden
import ./pen { fresh_pen, scratch_pen }
import ./sand_picture
import ./session

// How many of the screen's pixels there are across the picture.
var screen_width = 0.0

fn follow_size(stage: HTMLElement) {
  ResizeObserver(_ => @screen_width = F64(stage.client_width) * window.device_pixel_ratio)
    .observe(stage)
}

pub view Stage() {
  task paint_garden {
    restart on @screen_width

    await next_draw()
    garden.draw(fresh_pen(document.element("canvas#garden"), @screen_width))
  }

  task paint_scene {
    restart on @screen_width

    await next_draw()
    sand = scratch_pen(camera.width, camera.height)
    image = ImageData(camera.width, camera.height)
    heap = session.game.heap
    image.data.update((edit pixels) => sand_picture.paint(edit pixels, heap))
    sand.put_image_data(image, 0, 0)
    fresh_pen(document.element("canvas#scene"), @screen_width).draw_image(sand.canvas, 0, 0)
  }

  <div class="stage" on.mount={follow_size(element)}>
    <canvas id="garden" aria-hidden="true"></canvas>
    <canvas id="scene" role="img" aria-label="The sand heap"></canvas>
  </div>
}
