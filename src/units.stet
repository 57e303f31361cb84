// How a unit's records are read, and where its life has got to.
import ./history { History, Record, may_precede }

// The records of one serial number, as they're read for its flag, chip and status. That's the order
// of its history, except that the replacements of one instant are put in line, if they make one.
pub type Unit { pub readonly records: List<Record> }
  claim every j in 0..@records.size {
    every i in 0..j { may_precede(@records[i], @records[j]) }
  }

pub fn Unit.of(history: History) -> Unit {
  places = places_in_lines(history)
  Unit {
    records: history.records.sorted_by(record => match record.event {
      :replaced(_) => (record.at, 0, places.get((record.at, record.chip)) else 0)
      :programmed(_) | :failed | :scrapped => (record.at, 1, 0)
      :passed => (record.at, 2, 0)
    }),
  }
}

// Where each chip comes in the line that fitted it at that time. An instant with no line has none.
fn places_in_lines(history: History) -> Map<(Moment, Text), Int> {
  repairs = history.records.filter(record => record.event is :replaced(_))
  var places = Map<(Moment, Text), Int>()
  for instant in repairs.chunks_by(repair => repair.at) {
    for place, chip in line_of(instant) else continue { places[(instant[0].at, chip)] = place }
  }

  places
}

// Returns the chips that went in, in order, if each replacement can take out the chip that the one
// before fitted, with no chip coming back. Those with the same old and new chips are one step.
fn line_of(repairs: [Record]) -> List<Text>? {
  var successors = Map<Text, Text>()
  for repair in repairs {
    if successors.get_or_insert(try repair.removed_chip(), repair.chip) != repair.chip {
      return none
    }
  }

  fitted = Set.of(successors.values())
  if fitted.size < successors.size { return none }

  // No two steps fit the same chip, and none fits the first, so this can't go round in a circle.
  var chip = try successors.keys().first_where(removed => not fitted.has(removed))
  var line = List<Text>()
  while successors.get(chip) is some(next) {
    line.push(next)
    chip = next
  }

  if line.size == successors.size { line } else { none }
}

pub type Status = untested | passed | failed | scrapped

// The chip that was fitted last, or if none was ever replaced, the one that was seen last.
pub fn current_chip(unit: Unit) -> Text? {
  last =
    unit.records.last_where(record => record.event is :replaced(_)) else try unit.records.last()
  last.chip
}

// A scrapped unit stays so until it passes. Any other needs a new test after each rework.
pub fn status(unit: Unit) -> Status {
  chip = current_chip(unit)
  var latest = Status.untested
  for record in unit.records {
    match record.event {
      :passed => latest = :passed
      :scrapped => latest = :scrapped
      _ if latest is :scrapped or record.chip != chip => {}
      :failed => latest = :failed
      :programmed(_) | :replaced(_) => latest = :untested
    }
  }

  latest
}
