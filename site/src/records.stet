// The fewest years in which each gorge has been bridged.
import json { Json }
import storage
import ./gorge { Gorge }

data Record { gorge: Gorge, years: Size }
Record is Json

live saved = storage.slot("braced_records", List<Record>(), shows_notice: false)

pub live is_unsaved = @saved.has_failed

// These were set before bridges needed bracing, and are only read.
live before_bracing = storage.slot("records", List<Record>())

pub fn best(gorge: Gorge) -> Size? { years_at(@saved.value, gorge) }
pub fn best_before_bracing(gorge: Gorge) -> Size? { years_at(@before_bracing.value, gorge) }

fn years_at(records: [Record], gorge: Gorge) -> Size? {
  records.first_where(record => record.gorge == gorge)?.years
}

pub fn note(gorge: Gorge, years: Size) {
  @saved.change(records => keep_best(edit records, Record { gorge, years }))
}

// Adds the times that couldn't be saved to whichever are stored by now.
pub fn save_again() {
  if not @is_unsaved { return }

  var records = json.try_decode<List<Record>>(Storage.get(:local, "braced_records") else "") else []
  for record in @saved.value { keep_best(edit records, record) }
  @saved.set(records)
}

fn keep_best(edit records: List<Record>, time: Record) {
  if records.any(record => record.gorge == time.gorge and record.years <= time.years) { return }
  records.retain(record => record.gorge != time.gorge)
  records.push(time)
}
