// Everything that stays the same for a whole game, which is painted once.
import random
import ../gorge { Gorge }
import ./pen { Pen }
import ./valley

pub fn draw(pen: Pen, gorge: Gorge) {
  var rng = random.new(7 + Int(gorge))
  valley.draw(pen, gorge, edit rng)
}
