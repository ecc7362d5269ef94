// The villagers. Each is drawn with their feet at the origin, facing right.
import browser
import ../interlude { Pose }
import ../point { Point }
import ../villagers { Villager }
import ./pen { Pen, disc, glow, line, oval, shape }

const skin = "#c08c62"
const hair = "#231a16"

pub fn draw(pen: Pen, villager: Villager, pose: Pose) {
  size = if villager == :child { 0.68 } else { 1.0 }
  stride = (pose.distance / 9.0).sin()
  pen.save()
  pen.translate(pose.place.x, pose.place.y - 2.0)
  pen.scale(if pose.stage == :across { -size } else { size }, size)
  if villager == :dog { dog(pen, stride) } else { person(pen, villager, stride) }
  pen.restore()
}

pub fn lantern(pen: Pen, feet: Point, seconds: F64) {
  hook = feet + Point(-16.0, -84.0)
  lamp = hook + Point(1.5 * (seconds * 1.4 + feet.x).sin() - 4.0, 11.0)
  glow(pen, lamp, 75.0, 75.0, "255 180 80", 0.35)
  line(pen, [feet + Point(-4.0, -20.0), hook, lamp], 1.3, "#b79b5e")
  oval(pen, lamp, 4.5, 6.0, 0.0, "#ffe2a0")
}

fn points(pairs: [(F64, F64)]) -> List<Point> { pairs.map(((x, y)) => Point(x, y)) }

fn dog(pen: Pen, stride: F64) {
  coat = Villager.dog.color
  for hip in [-7.0, 6.0] {
    line(
      pen,
      points([(hip + 4.0 * stride, 0.0), (hip, -10.0), (hip - 4.0 * stride, 0.0)]),
      2.4,
      coat,
    )
  }

  line(pen, points([(-9.0, -13.0), (-14.0, -17.0), (-13.0, -22.0)]), 2.2, coat)
  oval(pen, Point(0.0, -12.0), 10.5, 4.4, 0.0, coat)
  oval(pen, Point(12.0, -17.5), 6.0, 3.5, 0.3, coat)
  shape(pen, points([(7.0, -18.0), (8.0, -26.0), (12.0, -20.0)]), "#8a5a2c")
  disc(pen, Point(17.5, -16.0), 1.2, hair)
}

fn person(pen: Pen, villager: Villager, stride: F64) {
  burden(pen, villager)
  line(
    pen,
    points([(2.5 + 7.0 * stride, 0.0), (0.0, -25.0), (-2.5 - 7.0 * stride, 0.0)]),
    3.8,
    "#4b3a30",
  )
  hem = if villager is :teacher | :mason { -21.0 } else { -9.0 }
  shape(
    pen,
    points([(-7.5, hem), (-6.0, -42.0), (0.0, -47.0), (5.5, -42.0), (7.5, hem)]),
    villager.color,
  )
  line(pen, points([(-6.5, hem - 3.0), (6.5, hem - 3.0)]), 1.4, "#fff4dc")
  line(
    pen,
    points([(0.0, -40.0), (1.0 - 3.0 * stride, -32.0), (4.0 - 6.0 * stride, -25.0)]),
    2.8,
    skin,
  )

  hair_color = if villager == :grandmother { "#e2ddd4" } else { hair }
  disc(pen, Point(0.0, -52.5), 6.0, hair_color)
  disc(pen, Point(1.8, -51.0), 4.8, skin)
  if villager is :child | :grandmother | :farmer { disc(pen, Point(-6.0, -51.0), 3.0, hair_color) }
  if villager is :farmer | :mason {
    line(pen, points([(3.0, -56.0), (-14.0, -38.0)]), 1.3, "#e8d29a")
  }
}

fn burden(pen: Pen, villager: Villager) {
  match villager {
    :grandmother => line(pen, points([(4.0, -28.0), (11.0, -28.0), (13.0, 0.0)]), 1.7, "#d9c48a")
    :child | :teacher => line(pen, points([(-8.0, -37.0), (-9.0, -28.0)]), 9.0, "#e9dcc0")
    :farmer => {
      for orange in points([(-19.0, -48.0), (-10.0, -48.0), (-14.5, -51.0)]) {
        disc(pen, orange, 3.6, "#ff9526")
      }

      basket(pen)
    }
    :mason => {
      shape(pen, points([(-21.0, -46.0), (-22.0, -58.0), (-10.0, -61.0), (-7.0, -46.0)]), "#a9b2b0")
      basket(pen)
    }
    :dog => {}
  }
}

// A khoh, the cone of cane that's carried by a strap across the forehead.
fn basket(pen: Pen) {
  shape(pen, points([(-24.0, -46.0), (-5.0, -47.0), (-9.0, -18.0)]), "#c7a561")
  line(pen, points([(-24.0, -46.0), (-5.0, -47.0)]), 2.0, "#8f7238")
}
