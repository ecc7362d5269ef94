// Two canvases, one over the other. The lower has the scenery, and the upper has all that moves.
import browser
import ./art/pen { Pen }
import ./art/scenery
import ./double_clicks
import ./gorge { height, width }
import ./picture
import ./play
import ./steering

// The canvases' pixels for each of the picture's units.
var sharpness = if F64(Window.size().0) * window.device_pixel_ratio > 1550.0 { 2.0 } else { 1.0 }

// A browser that restarts its graphics wipes each canvas and resets its pen, so none is kept.
fn pen_for(canvas: HTMLCanvasElement) -> Pen? {
  pen = try canvas.get_context("2d")
  pen.set_transform(@sharpness, 0, 0, @sharpness, 0, 0)
  pen.line_cap = :round
  pen.line_join = :round
  pen
}

fn paint_scenery(canvas: HTMLCanvasElement) {
  if pen_for(canvas) is some(pen) { scenery.draw(pen, play.game.bridge.gorge) }
}

fn keep_scenery_painted(canvas: HTMLCanvasElement) {
  canvas.on_contextrestored(_ => paint_scenery(canvas))
  paint_scenery(canvas)
}

fn animate(canvas: HTMLCanvasElement) {
  loop {
    milliseconds = await Window.next_frame()
    pen = pen_for(canvas) else continue
    is_still = Window.matches_media("(prefers-reduced-motion: reduce)")
    picture.draw(pen, if is_still { 0.0 } else { milliseconds / 1000.0 })
  }
}

fn choose_nearest_bud(event: PointerEvent) {
  if not steering.is_leading {
    play.choose_bud(play.game.bridge.gorge.nearest_bud(steering.place_of(event)))
  }
}

fn lift(event: PointerEvent) {
  double_clicks.lift(event)
  steering.lift(event)
}

pub view Stage() {
  live setting = play.game.bridge.gorge

  <div class="stage" class.celebrating={play.is_celebrating} style.--span="{@setting.span_meters}">
    <canvas
      key={@setting}
      width={width * @sharpness}
      height={height * @sharpness}
      aria-hidden="true"
      on.mount={keep_scenery_painted(element)}
    ></canvas>
    <canvas
      width={width * @sharpness}
      height={height * @sharpness}
      role="img"
      aria-label="The gorge"
      on.mount={await animate(element)}
      on.pointerdown={
        double_clicks.press(event)
        if double_clicks.is_ignored(event) { return }
        choose_nearest_bud(event)
        steering.press(event)
      }
      on.pointermove={
        if double_clicks.is_ignored(event) { return }
        choose_nearest_bud(event)
        steering.move(event)
      }
      on.pointerup={lift(event)}
      on.pointercancel={lift(event)}
      on.pointerleave={steering.leave()}
    ></canvas>
  </div>
}
