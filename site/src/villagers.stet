// Everyone who is waiting to cross, lightest first. A weight includes what's being carried.
pub table Villager | label: Str   | errand: Str                   | kilograms: Int {
  dog              | "Khlur"      | "the village dog"             | 12
  child            | "Iba"        | "late for school"             | 27
  grandmother      | "Kong Rilin" | "visiting her sister"         | 48
  teacher          | "Bah Phrang" | "with the schoolbooks"        | 69
  farmer           | "Daphi"      | "with a basket of oranges"    | 93
  mason            | "Kynsai"     | "with the first paving stone" | 126
}

expect Villager.all.map(one => one.kilograms).is_sorted()
