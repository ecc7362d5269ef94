// The canvases.
import browser
import ./art/pen { Pen }
import ./art/scenery
import ./gorge { height, width }

// The canvases' pixels for each of the picture's units.
var sharpness = if F64(Window.size().0) * window.device_pixel_ratio > 1550.0 { 2.0 } else { 1.0 }

fn pen_for(canvas: HTMLCanvasElement) -> Pen? {
  pen = try canvas.get_context("2d")
  pen.scale(@sharpness, @sharpness)
  pen.line_cap = :round
  pen.line_join = :round
  pen
}

pub view Stage() {
  <div class="stage">
    <canvas
      width={width * @sharpness}
      height={height * @sharpness}
      aria-hidden="true"
      on.mount={if pen_for(element) is some(pen) { scenery.draw(pen, :brook) }}
    ></canvas>
  </div>
}
