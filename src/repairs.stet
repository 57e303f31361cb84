// What a replacement does and doesn't explain. The claims here are worded as an auditor or a
// factory would put them, and don't use `is_explained`, so they would show a mistake in it.
part of contradictions

// Two replacements put the same chip into a unit, and none took it out: A to B, and C to B.
pub proof fn merging_is_flagged(history: History, one: Record, other: Record) {
  require history.records.has(one) and history.records.has(other)
  require one.event is :replaced(_) and other.event is :replaced(_)
  require one.chip == other.chip and one.event != other.event
  require not was_removed(one.chip, history.records)
  claim in_unit(Unit.of(history)) is not none

  records = Unit.of(history).records
  (first, second) = (place_of(one, records), place_of(other, records))
  prove stands_for(records, first, one) and stands_for(records, second, other)
  if is_explained(records) {
    stays_fitted(records, min(first, second), max(first, second))
  }
}

// Two replacements took the same chip out of a unit, and none put it in: A to B, and A to C.
pub proof fn forking_is_flagged(history: History, chip: Text, one: Record, other: Record) {
  require history.records.has(one) and history.records.has(other)
  require one.event == :replaced(chip) and other.event == :replaced(chip) and one.chip != other.chip
  require every record in history.records {
    not (record.event is :replaced(_) and record.chip == chip)
  }

  claim in_unit(Unit.of(history)) is not none

  records = Unit.of(history).records
  (first, second) = (place_of(one, records), place_of(other, records))
  if is_explained(records) {
    stays_out(records, chip, min(first, second), max(first, second))
  }
}

// A chip passed in a unit at or after the time that it was taken out, and wasn't put back.
pub proof fn pass_by_removed_chip_is_flagged(history: History, removal: Record, pass: Record) {
  require history.records.has(removal) and removal.event == :replaced(pass.chip)
  require history.records.has(pass) and pass.event is :passed and pass.at >= removal.at
  require every record in history.records {
    not (record.event is :replaced(_)
      and record.chip == pass.chip
      and removal.at <= record.at <= pass.at)
  }

  claim in_unit(Unit.of(history)) is not none

  records = Unit.of(history).records
  first = place_of(removal, records)
  prove stands_for(records, first, removal) and records.has(pass)
  if is_explained(records) and records.find(pass) is some(second) {
    prove first < second
    prove every i in first..second {
      not (records[i].event is :replaced(_) and records[i].chip == pass.chip)
    }

    stays_out(records, pass.chip, first, second)
  }
}

// One chip was replaced by another, and that may have been scanned again. The old one passed only
// before the first scan, and the new one only from then on. It doesn't matter when either was
// programmed or failed a test, or if the unit was scrapped.
pub proof fn honest_repair_is_not_flagged(history: History, repair: Record, old_chip: Text) {
  require history.records.has(repair) and repair.event == :replaced(old_chip)
  require every record in history.records {
    if record.event is :replaced(_) { is_same_step(record, repair) and record.at >= repair.at }
  }

  require every record in history.records { record.chip == old_chip or record.chip == repair.chip }
  require every record in history.records {
    if record.event is :passed {
      record.chip == if record.at < repair.at { old_chip } else { repair.chip }
    }
  }

  claim in_unit(Unit.of(history)) is none

  records = Unit.of(history).records
  at = place_of(repair, records)
  prove stands_for(records, at, repair) and records[at].at == repair.at
  prove every i in 0..records.size { i == at or records[i].event is not :replaced(_) } by {
    if records[i].event is :replaced(_) and i != at { repeats(records, min(i, at), max(i, at)) }
  }

  prove is_explained(records)
}

// If all the replacements are the same step, any two of them make a repeat.
proof fn repeats(records: [Record], first: Int, second: Int) {
  require 0 <= first < second < records.size and records[second].event is :replaced(_)
  require records[first].event is :replaced(_)
  require every record in records {
    if record.event is :replaced(_) { is_same_step(records[first], record) }
  }

  claim not has_no_repeat(records)
  decreases second

  if range_list(first + 1, second).first_where(i => records[i].event is :replaced(_))
      is some(between) {
    repeats(records, first, between)
  }
}

// Where a replacement is among a unit's records, or else the one that it repeats.
spec fn place_of(scan: Record, records: [Record]) -> Int {
  range_list(0, records.size).first_where(at => stands_for(records, at, scan)) else 0
}

pub proof fn stays_fitted(records: [Record], first: Int, second: Int) {
  require is_explained(records) and 0 <= first < second < records.size
  require records[first].event is :replaced(_) and records[second].event is :replaced(_)
  claim any i in first + 1..second + 1 { records[i].event == :replaced(records[first].chip) }
  decreases second

  if range_list(first + 1, second).first_where(i => records[i].event is :replaced(_))
      is some(between) {
    stays_fitted(records, first, between)
  }
}

pub proof fn stays_out(records: [Record], chip: Text, first: Int, second: Int) {
  require is_explained(records) and 0 <= first < second < records.size
  require records[first].event is :replaced(_)
  require (records[second].event is :replaced(removed) and removed == chip)
    or (records[second].event is :passed and records[second].chip == chip)
  claim any i in first..second { records[i].event is :replaced(_) and records[i].chip == chip }
  decreases second - first

  if range_list(first + 1, second).first_where(i => records[i].event is :replaced(_))
      is some(between) {
    stays_out(records, chip, between, second)
  }
}
