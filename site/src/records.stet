// The fewest years in which each gorge has been bridged.
import json { Json }
import storage
import ./gorge { Gorge }

data Record { gorge: Gorge, years: Size }
Record is Json

live saved = storage.slot("braced_records", List<Record>())

// These were set before bridges needed bracing, and are only read.
live before_bracing = storage.slot("records", List<Record>())

pub fn best(gorge: Gorge) -> Size? { years_at(@saved.value, gorge) }
pub fn best_before_bracing(gorge: Gorge) -> Size? { years_at(@before_bracing.value, gorge) }

fn years_at(records: [Record], gorge: Gorge) -> Size? {
  records.first_where(record => record.gorge == gorge)?.years
}

pub fn note(gorge: Gorge, years: Size) {
  @saved.change(records => {
    if records.any(record => record.gorge == gorge and record.years <= years) { return }
    records.retain(record => record.gorge != gorge)
    records.push(Record { gorge, years })
  })
}
