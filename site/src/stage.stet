// The picture of the grove.
import browser
import ./picture/layout { Stage }
import ./picture/scene { Scene }
import ./session

fn measure(canvas: HTMLCanvasElement) -> Stage {
  Stage {
    width: F64(canvas.client_width),
    height: F64(canvas.client_height),
    pixel_ratio: min(window.device_pixel_ratio, 2.0),
  }
}

fn set_scene(canvas: HTMLCanvasElement) -> Scene {
  size = measure(canvas)
  canvas.width = (size.width * size.pixel_ratio).round()
  canvas.height = (size.height * size.pixel_ratio).round()
  Scene(size)
}

fn animate(canvas: HTMLCanvasElement) {
  pen = canvas.get_context("2d") else return
  var picture = set_scene(canvas)
  loop {
    _ = await Window.next_frame()
    if measure(canvas) != picture.stage { picture = set_scene(canvas) }
    picture.advance(session.front)
    picture.draw(pen, session.front)
  }
}

pub view Clearing() {
  <div class="stage">
    <canvas
      role="img"
      aria-label="A eucalyptus trunk, cut open"
      on.mount={await animate(element)}
    ></canvas>
  </div>
}
