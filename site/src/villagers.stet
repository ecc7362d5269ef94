// Everyone who is waiting to cross, lightest first. A weight includes what's being carried.
pub table Villager | label: Str   | errand: Str           | kilograms: Int | color: Literal {
  dog              | "Khlur"      | "the village dog"     | 12             | "#e0b070"
  child            | "Iba"        | "late for school"     | 27             | "#ee5f55"
  grandmother      | "Kong Rilin" | "visiting her sister" | 48             | "#b58ad6"
  teacher          | "Bah Phrang" | "with the books"      | 69             | "#5fa8e8"
  farmer           | "Daphi"      | "with her oranges"    | 93             | "#f2cf4a"
  mason            | "Kynsai"     | "with a paving stone" | 126            | "#e6e9e2"
}

expect Villager.all.map(one => one.kilograms).is_sorted()
