// Draws one frame of everything that moves, over the scenery.
import browser
import ./art/pen { Pen }
import ./art/roots
import ./gorge { height, width }
import ./play

pub fn draw(pen: Pen) {
  pen.clear_rect(0, 0, width, height)
  bridge = play.game.bridge
  roots.draw(pen, bridge, bridge.living_knots())
  roots.draw_grafts(pen, bridge)
}
