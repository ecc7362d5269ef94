// Two canvases, one over the other. The lower has the scenery, and the upper has all that moves.
import browser
import ./art/pen { Pen }
import ./art/scenery
import ./gorge { height, width }
import ./picture
import ./play
import ./pointer

// The canvases' pixels for each of the picture's units.
var sharpness = if F64(Window.size().0) * window.device_pixel_ratio > 1550.0 { 2.0 } else { 1.0 }

// A browser that restarts its graphics wipes each canvas and resets its pen, so none is kept.
fn pen_for(canvas: HTMLCanvasElement) -> Pen? {
  pen = try canvas.get_context("2d")
  pen.set_transform(@sharpness, 0, 0, @sharpness, 0, 0)
  pen.line_cap = :round
  pen.line_join = :round
  pen
}

fn paint_scenery(canvas: HTMLCanvasElement) {
  if pen_for(canvas) is some(pen) { scenery.draw(pen, play.game.bridge.gorge) }
}

fn keep_scenery_painted(canvas: HTMLCanvasElement) {
  canvas.on_contextrestored(_ => paint_scenery(canvas))
  paint_scenery(canvas)
}

fn animate(canvas: HTMLCanvasElement) {
  loop {
    milliseconds = await Window.next_frame()
    pen = pen_for(canvas) else continue
    is_still = Window.matches_media("(prefers-reduced-motion: reduce)")
    picture.draw(pen, if is_still { 0.0 } else { milliseconds / 1000.0 })
  }
}

pub view Stage() {
  live setting = play.game.bridge.gorge

  <div class="stage" class.celebrating={play.is_celebrating} style.--span="{@setting.span_meters}">
    <canvas
      key={@setting}
      width={width * @sharpness}
      height={height * @sharpness}
      aria-hidden="true"
      on.mount={keep_scenery_painted(element)}
    ></canvas>
    <canvas
      width={width * @sharpness}
      height={height * @sharpness}
      role="img"
      aria-label="The gorge"
      on.mount={await animate(element)}
      on.pointerdown={pointer.press(event)}
      on.pointermove={pointer.move(event)}
      on.pointerup={pointer.lift(event)}
      on.pointercancel={pointer.lift(event)}
      on.pointerleave={pointer.leave()}
    ></canvas>
  </div>
}
