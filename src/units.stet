// Where a unit's life has got to. Each function takes the records of one serial number.
import ./history { History }

pub type Status = untested | passed | failed | scrapped

// The chip that was fitted last, or if none was ever replaced, the one that was seen last.
pub fn current_chip(unit: History) -> Text? {
  last =
    unit.records.last_where(record => record.event is :replaced(_)) else try unit.records.last()
  last.chip
}

// A scrapped unit stays so until it passes. Any other needs a new test after each rework.
pub fn status(unit: History) -> Status {
  chip = current_chip(unit)
  var latest = Status.untested
  for record in unit.records {
    match record.event {
      :passed => latest = :passed
      :scrapped => latest = :scrapped
      _ if latest is :scrapped or record.chip != chip => {}
      :failed => latest = :failed
      :programmed(_) | :replaced(_) => latest = :untested
    }
  }

  latest
}
