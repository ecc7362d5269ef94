// Everything that stays the same for a whole game, which is painted once.
import browser
import random { Rng }
import ../gorge { Bank, Gorge, ground_y }
import ./cliff
import ./fig_tree
import ./pen { Pen }
import ./valley
import ./village

pub fn draw(pen: Pen, gorge: Gorge) {
  var rng = random.new(7 + Int(gorge))
  valley.draw(pen, gorge, edit rng)
  for bank in Bank.all {
    pen.save()
    pen.translate(gorge.cliff_at(bank, ground_y).x, ground_y)
    pen.scale(-bank.side, 1)
    draw_bank(pen, edit rng)
    pen.restore()
  }
}

fn draw_bank(pen: Pen, edit rng: Rng) {
  village.draw(pen, edit rng)
  cliff.draw_rock(pen, edit rng)
  fig_tree.draw(pen, edit rng)
  cliff.draw_greenery(pen, edit rng)
  cliff.draw_ladder(pen)
}
