// The fewest years in which each gorge has been bridged.
import json { Json }
import ./gorge { Gorge }

pub data Record { gorge: Gorge, years: Size }
pub Record is Json

pub fn years_at(records: [Record], gorge: Gorge) -> Size? {
  records.first_where(record => record.gorge == gorge)?.years
}

pub fn keep_best(edit records: List<Record>, time: Record) {
  if records.any(record => record.gorge == time.gorge and record.years <= time.years) { return }
  records.retain(record => record.gorge != time.gorge)
  records.push(time)
}
