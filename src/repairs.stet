// What a replacement does and doesn't explain. The claims here are worded as an auditor or a
// factory would put them, and don't use `is_explained`, so they would show a mistake in it.
part of contradictions

// Two replacements put the same chip into a unit, and none took it out: A to B, and C to B.
pub proof fn merging_is_flagged(unit: Unit, first: Size, second: Size) {
  require first < second < unit.records.size
  require unit.records[first].event is :replaced(_) and unit.records[second].event is :replaced(_)
  require unit.records[first].chip == unit.records[second].chip
  require not was_removed(unit.records[first].chip, unit.records)
  claim in_unit(unit) is not none

  if is_explained(unit.records) { stays_fitted(unit.records, first, second) }
}

// Two replacements took the same chip out of a unit, and none put it in: A to B, and A to C.
pub proof fn forking_is_flagged(unit: Unit, chip: Text, first: Size, second: Size) {
  require first < second < unit.records.size
  require unit.records[first].event == :replaced(chip)
  require unit.records[second].event == :replaced(chip)
  require every record in unit.records {
    not (record.event is :replaced(_) and record.chip == chip)
  }

  claim in_unit(unit) is not none

  if is_explained(unit.records) { stays_out(unit.records, chip, first, second) }
}

// A chip passed in a unit at or after the time that it was taken out, and wasn't put back.
pub proof fn pass_by_removed_chip_is_flagged(unit: Unit, removal: Record, pass: Record) {
  require unit.records.has(removal) and removal.event == :replaced(pass.chip)
  require unit.records.has(pass) and pass.event is :passed and pass.at >= removal.at
  require every record in unit.records {
    not (record.event is :replaced(_)
      and record.chip == pass.chip
      and removal.at <= record.at <= pass.at)
  }

  claim in_unit(unit) is not none

  if is_explained(unit.records)
      and unit.records.find(removal) is some(first)
      and unit.records.find(pass) is some(second) {
    stays_out(unit.records, pass.chip, first, second)
  }
}

// One chip was replaced by another. The old one passed only before that, and the new one only from
// then on. It doesn't matter when either was programmed or failed a test, or if the unit was
// scrapped.
pub proof fn honest_repair_is_not_flagged(unit: Unit, at: Size, old_chip: Text) {
  require at < unit.records.size and unit.records[at].event == :replaced(old_chip)
  require every i, record in unit.records { i == at or record.event is not :replaced(_) }
  require every record in unit.records {
    record.chip == old_chip or record.chip == unit.records[at].chip
  }

  require every record in unit.records {
    if record.event is :passed {
      record.chip == if record.at < unit.records[at].at { old_chip } else { unit.records[at].chip }
    }
  }

  claim in_unit(unit) is none
}

proof fn stays_fitted(records: [Record], first: Int, second: Int) {
  require is_explained(records) and 0 <= first < second < records.size
  require records[first].event is :replaced(_) and records[second].event is :replaced(_)
  claim was_removed(records[first].chip, records)
  decreases second

  if range_list(first + 1, second).first_where(i => records[i].event is :replaced(_))
      is some(between) {
    stays_fitted(records, first, between)
  }
}

proof fn stays_out(records: [Record], chip: Text, first: Int, second: Int) {
  require is_explained(records) and 0 <= first < second < records.size
  require records[first].event is :replaced(_)
  require (records[second].event is :replaced(removed) and removed == chip)
    or (records[second].event is :passed and records[second].chip == chip)
  claim any i in first..second { records[i].event is :replaced(_) and records[i].chip == chip }
  decreases second - first

  if range_list(first + 1, second).first_where(i => records[i].event is :replaced(_))
      is some(between) {
    stays_out(records, chip, between, second)
  }
}
