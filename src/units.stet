// How a unit's records are read, and where its life has got to.
import ./history { History, Record, may_precede }

// The records of one serial number, as they're read for its flag, chip, status and counts. That's
// its history with no repeats, and each instant's replacements put in line, if they make one.
pub type Unit { pub readonly records: List<Record> }
  claim is_in_order(@records)

pub fn Unit.of(take history: History) -> Unit {
  // Nothing is made up, and only repeats are left out.
  claim every record in result.records { history.records.has(record) }
  claim every record in history.records { is_read(record, result.records) }
  claim has_no_repeat(result.records)

  places = places_in_lines(history)
  var in_line = history.into_records()
  in_line.sort_by(record => match record.event {
    :replaced(_) => (record.at, 0, places.get((record.at, record.chip)) else 0)
    :programmed(_) | :failed | :scrapped => (record.at, 1, 0)
    :passed => (record.at, 2, 0)
  })

  Unit { records: without_repeats(in_line) }
}

spec fn is_in_order(records: [Record]) -> Bool {
  every j in 0..records.size {
    every i in 0..j { may_precede(records[i], records[j]) }
  }
}

pub spec fn has_no_replacement(records: [Record], from: Int, to: Int) -> Bool {
  every i in from..to { records.get(i)?.event is not some(:replaced(_)) }
}

// Both are replacements, with the same old and new chips.
pub spec fn is_same_step(one: Record, other: Record) -> Bool {
  one.event is :replaced(_) and one.event == other.event and one.chip == other.chip
}

// The replacement at this position is the same step as `scan`, and was the latest at its time.
pub spec fn stands_for(records: [Record], at: Int, scan: Record) -> Bool {
  0 <= at < records.size
    and is_same_step(records[at], scan)
    and records[at].at <= scan.at
    and every later in at + 1..records.size {
      if records[later].event is :replaced(_) { scan.at <= records[later].at }
    }
}

spec fn is_read(record: Record, records: [Record]) -> Bool {
  if record.event is :replaced(_) {
    any at in 0..records.size { stands_for(records, at, record) }
  } else {
    records.has(record)
  }
}

pub spec fn has_no_repeat(records: [Record]) -> Bool {
  every later in 0..records.size {
    every earlier in 0..later {
      not (is_same_step(records[earlier], records[later])
        and has_no_replacement(records, earlier + 1, later))
    }
  }
}

// A repeat has the same old and new chips as the replacement just before it.
fn without_repeats(take records: List<Record>) -> List<Record> {
  proved require is_in_order(records)
  claim is_in_order(result) and has_no_repeat(result)
  claim every record in result { records.has(record) }
  claim every record in records { is_read(record, result) }

  var kept = List<Record>(), last_repair: Size? = none
  for done, record in take records {
    invariant every one in kept { (old records)[..done].has(one) }
    invariant every i in 0..done { is_read((old records)[i], kept) }
    invariant if last_repair is some(at) {
      at < kept.size
        and kept[at].event is :replaced(_)
        and has_no_replacement(kept, at + 1, kept.size)
    } else {
      has_no_replacement(kept, 0, kept.size)
    }

    if record.event is :replaced(_) {
      if last_repair is some(at)
          and kept[at].event == record.event
          and kept[at].chip == record.chip {
        continue
      }

      last_repair = kept.size
    }

    kept.push(record)
  }

  kept
}

// Where each chip comes in the line that fitted it at that time. An instant with no line has none.
fn places_in_lines(history: History) -> Map<(Moment, Text), Int> {
  repairs = history.records.filter(record => record.event is :replaced(_))
  var places = Map<(Moment, Text), Int>()
  for instant in repairs.chunks_by(repair => repair.at) {
    for place, chip in line_of(instant) else continue { places[(instant[0].at, chip)] = place }
  }

  places
}

// Returns the chips that went in, in order, if each replacement can take out the chip that the one
// before fitted, with no chip coming back. Those with the same old and new chips are one step.
fn line_of(repairs: [Record]) -> List<Text>? {
  var successors = Map<Text, Text>()
  for repair in repairs {
    if successors.get_or_insert(try repair.removed_chip(), repair.chip) != repair.chip {
      return none
    }
  }

  fitted = Set.of(successors.values())
  if fitted.size < successors.size { return none }

  // No two steps fit the same chip, and none fits the first, so this can't go round in a circle.
  var chip = try successors.keys().first_where(removed => not fitted.has(removed))
  var line = List<Text>()
  while successors.get(chip) is some(next) {
    line.push(next)
    chip = next
  }

  if line.size == successors.size { line } else { none }
}

pub spec fn was_programmed(chip: Str, records: [Record]) -> Bool {
  any record in records { record.chip == chip and record.event is :programmed(_) }
}

// It's a replacement that takes the chip out or puts it in.
pub spec fn moves(record: Record, chip: Str) -> Bool {
  record.event is :replaced(removed) and (removed == chip or record.chip == chip)
}

pub spec fn loses_license(records: [Record], at: Int) -> Bool {
  records.get(at)?.event is some(:replaced(removed)) and was_programmed(removed, records)
}

pub spec fn is_replacement_at(records: [Record], at: Int, chip: Str) -> Bool {
  0 <= at < records.size
    and records[at].event is :replaced(removed)
    and removed != chip
    and records[at].chip == chip
    and (every earlier in 0..at { not moves(records[earlier], chip) })
    and any loss in 0..at + 1 { loses_license(records, loss) }
}

// Returns the chips that count as replacements, if this is the unit that they were first programmed
// for. By the time that each first went in, a chip that was programmed for the unit had come out.
// One that came out before any replacement put it in was the unit's first chip.
pub fn replacement_chips(unit: Unit) -> Set<Text> {
  claim every chip: Text {
    result.has(chip) == any at in 0..unit.records.size { is_replacement_at(unit.records, at, chip) }
  }

  programmings = unit.records.filter(record => record.event is :programmed(_))
  programmed = Set.of(programmings.map(record => record.chip))
  var replacements = Set<Text>(), seen = Set<Text>(), has_lost_license = false
  spec records = unit.records
  prove every chip: Text { programmed.has(chip) == was_programmed(chip, records) }
  for done, record in unit.records {
    invariant has_lost_license == any at in 0..done { loses_license(records, at) }
    invariant every chip: Text {
      seen.has(chip) == any at in 0..done { moves(records[at], chip) }
    }

    invariant every chip: Text {
      replacements.has(chip) == any at in 0..done { is_replacement_at(records, at, chip) }
    }

    :replaced(removed) = record.event else continue
    if programmed.has(removed) { has_lost_license = true }
    seen.add(removed)
    if has_lost_license and not seen.has(record.chip) { replacements.add(record.chip) }
    seen.add(record.chip)
  }

  replacements
}

pub type Status = untested | passed | failed | scrapped

// The chip that was fitted last, or if none was ever replaced, the one that was seen last.
pub fn current_chip(unit: Unit) -> Text? {
  last =
    unit.records.last_where(record => record.event is :replaced(_)) else try unit.records.last()
  last.chip
}

// A scrapped unit stays so until it passes. Any other needs a new test after each rework.
pub fn status(unit: Unit) -> Status {
  chip = current_chip(unit)
  var latest = Status.untested
  for record in unit.records {
    match record.event {
      :passed => latest = :passed
      :scrapped => latest = :scrapped
      _ if latest is :scrapped or record.chip != chip => {}
      :failed => latest = :failed
      :programmed(_) | :replaced(_) => latest = :untested
    }
  }

  latest
}
