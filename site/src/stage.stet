// The picture of the grove, which is also where the pointer shapes the mouth.
import browser
import ./hint
import ./input
import ./ladder
import ./picture/layout { Stage }
import ./picture/scene { Scene }
import ./rules/grove { Grove }
import ./session
import ./speaker

// A reset of the browser's graphics wipes every canvas, including the scene's painted sheets.
var is_wiped = false

fn measure(canvas: HTMLCanvasElement) -> Stage {
  Stage {
    width: F64(canvas.client_width),
    height: F64(canvas.client_height),
    pixel_ratio: min(window.device_pixel_ratio, 2.0),
    is_calm: Window.matches_media("(prefers-reduced-motion: reduce)"),
  }
}

fn set_scene(canvas: HTMLCanvasElement) -> Scene {
  size = measure(canvas)
  canvas.width = (size.width * size.pixel_ratio).round()
  canvas.height = (size.height * size.pixel_ratio).round()
  @is_wiped = false
  Scene(size)
}

pub fn animate(canvas: HTMLCanvasElement) {
  // No wood is eaten while the page is waiting to be allowed its sound.
  claim before Grove.sound(_, _, _) { last speaker.is_waiting() returned false }

  pen = canvas.get_context("2d") else return
  canvas.on_contextrestored(_ => @is_wiped = true)
  var picture = set_scene(canvas)
  var last_frame = await Window.next_frame()
  loop {
    now = await Window.next_frame()

    // A hidden tab gets no frames, and nothing is eaten that nobody could have watched.
    seconds = min(now - last_frame, 250.0) / 1000.0
    last_frame = now
    is_waiting = speaker.is_waiting()
    speaker.record_frame(is_waiting)
    bites = session.advance(seconds, is_waiting)
    if @is_wiped or measure(canvas) != picture.stage { picture = set_scene(canvas) }
    picture.advance(session.grove, session.breaths(), bites, seconds)
    picture.draw(pen, session.grove)
  }
}

pub view Clearing() {
  <div
    class="stage"
    on.pointermove={input.follow_pointer(event)}
    on.pointerdown={
      input.follow_pointer(event)
      input.press(event, :drone)
    }
    on.contextmenu.prevent={}
  >
    <canvas
      role="img"
      aria-label="{session.grove.trees.size.with_noun("tiled trunk", "tiled trunks")}, cut open"
      on.mount={await animate(element)}
    ></canvas>
    <hint.Hint/>
    <ladder.Ladder/>
    <ladder.Lips/>
  </div>
}
