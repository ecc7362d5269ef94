// The land and its weather: where the cliffs and the buds are, and how high each flood comes.
import json { Json }
import ./point { Point }

// Lengths are in the picture's own units.
pub const meter = 40.0
pub const width = 1200.0
pub const height = 760.0
pub const middle: F64 = width / 2.0
pub const ground_y = 360.0
pub const river_y = 680.0

// The cliffs lean toward each other by this much for each unit of depth.
pub const cliff_lean = 0.12

// How far a tree's trunk stands back from its cliff.
const trunk_setback = 50.0

// `side` is the direction in which a bank lies from the middle.
pub table Bank | side: F64 {
  west         | -1.0
  east         | 1.0
}

// The places on the two fig trees where a root can start.
pub table Bud | bank: Bank | is_on_ground: Bool {
  west_foot   | :west      | true
  west_bough  | :west      | false
  east_bough  | :east      | false
  east_foot   | :east      | true
}

pub table Gorge | label: Str      | span_meters: Int {
  brook         | "Orange Brook"  | 13
  falls         | "Cloud Falls"   | 16
  chasm         | "Thunder Gorge" | 19
}

pub Bank is Json
pub Bud is Json
pub Gorge is Json

// Where a bank's cliff is, at the height `y`.
pub fn Gorge.cliff_at(self, bank: Bank, y: F64) -> Point {
  half_span = F64(@span_meters) * meter / 2.0 - max(y - ground_y, 0.0) * cliff_lean
  Point(middle + bank.side * half_span, y)
}

// The bank whose rock or soil holds this place, or none for the open air.
pub fn Gorge.bank_at(self, place: Point) -> Bank? {
  // Above the river, a bank is on its own side, and reaches less than a meter past its cliff's top.
  spec from_middle = place.x - middle
  spec half_span = F64(@span_meters) * meter / 2.0
  claim if result is some(bank) and place.y <= river_y and 0.0 <= place.x <= width {
    place.y >= ground_y and from_middle * bank.side > half_span - meter
  }

  // All the ground behind a cliff's top is in its bank.
  claim every bank: Bank {
    if ground_y <= place.y <= river_y
        and 0.0 <= place.x <= width
        and from_middle * bank.side > half_span + 0.001 {
      result == bank
    }
  }

  if place.y < ground_y { return none }
  Bank.all.first_where(bank => (place.x - @cliff_at(bank, place.y).x) * bank.side >= 0.0)
}

// Whether a place is between the two trunks, and under the top of the trees.
pub fn Gorge.is_in_clearing(self, place: Point) -> Bool {
  (place.x - middle).abs() < F64(@span_meters) * meter / 2.0 + trunk_setback and place.y > meter
}

pub fn Gorge.place_of(self, bud: Bud) -> Point {
  edge = @cliff_at(bud.bank, ground_y)
  if bud.is_on_ground { edge } else { edge + Point(-bud.bank.side * 20.0, -150.0) }
}

pub fn Gorge.nearest_bud(self, place: Point) -> Bud {
  Bud.all.min_by(bud => @place_of(bud).distance_to(place)) else panic("there are no buds")
}

// The floods repeat, and are the same in every game, so that two bridges can be compared.
const brook_floods = [2.0, 3.0, 2.5, 3.5, 5.5, 2.0, 4.0, 3.0, 2.5, 6.0]
const falls_floods = [3.0, 2.5, 4.0, 6.0, 3.0, 4.5, 3.5, 6.5, 2.5, 4.0, 3.0, 7.0]
const chasm_floods = [3.5, 4.5, 6.5, 3.0, 4.0, 7.0, 4.5, 3.5, 7.5]

// How many meters the river rises in the monsoon that comes once this many years have passed.
pub fn Gorge.flood_meters(self, years: Size) -> F64 {
  match self {
    :brook => brook_floods[years % brook_floods.size]
    :falls => falls_floods[years % falls_floods.size]
    :chasm => chasm_floods[years % chasm_floods.size]
  }
}

pub fn Gorge.flood_y(self, years: Size) -> F64 {
  // Every flood takes a root that trails in the river, and none reaches the trees or the village.
  claim ground_y < result < river_y

  river_y - @flood_meters(years) * meter
}

pub fn Gorge.is_great_flood(self, years: Size) -> Bool { @flood_meters(years) > 5.0 }

// How many years will have passed when the next great flood comes, which may be `years` itself.
pub fn Gorge.next_great_flood(self, years: Size) -> Size {
  claim terminates
  claim result >= years and @is_great_flood(result)
  claim every sooner in years..result { not @is_great_flood(sooner) }

  // Each gorge's floods end with a great one.
  spec period = match self {
    :brook => brook_floods.size
    :falls => falls_floods.size
    :chasm => chasm_floods.size
  }

  var later = years
  while not @is_great_flood(later) {
    decreases period - later % period

    later += 1
  }

  later
}
