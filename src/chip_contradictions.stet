// The contradictions that a chip's history can have.
part of contradictions

// Returns one contradiction of each kind that the chip has, in the order of `Kind`.
pub fn in_chip(chip: Str, history: History) -> List<Contradiction> {
  // No contradiction is missed.
  claim is_listed_if_shown(:chip_with_two_serials, chip, history.records, result)
  claim is_listed_if_shown(:passed_after_write_off, chip, history.records, result)
  claim is_listed_if_shown(:programmed_after_write_off, chip, history.records, result)
  claim is_listed_if_shown(:passed_without_programming, chip, history.records, result)
  claim is_listed_if_shown(:passed_before_programming, chip, history.records, result)
  claim is_listed_if_shown(:programmed_too_often, chip, history.records, result)
  claim is_listed_if_shown(:fitted_after_write_off, chip, history.records, result)

  // However they're logged, one license never covers more than 10 units unnoticed.
  claim if result.is_empty() {
    history.records.count(record => programs(record, chip)) <= 10
  }

  // A chip that was ever written off goes unnoticed only if each fitting of it is written off too.
  claim if result.is_empty() and any record in history.records { writes_off(record, chip) } {
    every fitting in history.records {
      if fits(fitting, chip) {
        any write_off in history.records {
          writes_off(write_off, chip) and write_off.at >= fitting.at
        }
      }
    }
  }

  // None is made up. Each has records of the history as its evidence, and they show it.
  claim every found in result { is_shown(found, chip, history.records) }

  [
    with_two_serials(chip, history),
    passed_after_write_off(chip, history),
    programmed_after_write_off(chip, history),
    passed_without_programming(chip, history),
    passed_before_programming(chip, history),
    programmed_too_often(chip, history),
    fitted_after_write_off(chip, history),
  ].filter_map(found => found)
}

// Reprogramming is free, so one identifier on many units would be a way to build them for nothing.
fn with_two_serials(chip: Str, history: History) -> Contradiction? {
  claim is_found_if_shown(:chip_with_two_serials, chip, history.records, result)

  first = try history.records.first_where(it => it.names_chip(chip))
  other = try history.records.first_where(it => it.serial != first.serial and it.names_chip(chip))
  Contradiction { kind: :chip_with_two_serials, evidence: [first, other] }
}

fn passed_after_write_off(chip: Str, history: History) -> Contradiction? {
  claim is_found_if_shown(:passed_after_write_off, chip, history.records, result)

  :revived(write_off, pass) = failures.fate(chip, history) else return none
  Contradiction { kind: :passed_after_write_off, evidence: [write_off, pass] }
}

fn programmed_after_write_off(chip: Str, history: History) -> Contradiction? {
  claim is_found_if_shown(:programmed_after_write_off, chip, history.records, result)

  write_off = try history.records.first_where(it => it.is_write_off_of(chip))
  later = try history.records.first_where(it => it.is_programming_of(chip) and it.at > write_off.at)
  Contradiction { kind: :programmed_after_write_off, evidence: [write_off, later] }
}

fn passed_without_programming(chip: Str, history: History) -> Contradiction? {
  claim is_found_if_shown(:passed_without_programming, chip, history.records, result)

  if history.records.any(it => it.is_programming_of(chip)) { return none }
  pass = try history.records.first_where(it => it.is_pass_by(chip))
  Contradiction { kind: :passed_without_programming, evidence: [pass] }
}

// How far a tester's clock may be behind a programmer's before the auditor is told.
const max_clock_error = 24h

fn passed_before_programming(chip: Str, history: History) -> Contradiction? {
  claim is_found_if_shown(:passed_before_programming, chip, history.records, result)

  // The evidence begins with the chip's earliest pass.
  claim if result is some(found) {
    every record in history.records {
      if record.chip == chip and record.event is :passed { found.evidence[0].at <= record.at }
    }
  }

  pass = try history.records.first_where(it => it.is_pass_by(chip))
  first = try history.records.first_where(it => it.is_programming_of(chip))
  if first.at - pass.at <= max_clock_error { return none }
  Contradiction { kind: :passed_before_programming, evidence: [pass, first] }
}

// The logs can't tell rework from new units that are all logged as one chip and serial number, so
// the auditor is told of any more than this.
const max_programmings = 10

fn programmed_too_often(chip: Str, history: History) -> Contradiction? {
  claim is_found_if_shown(:programmed_too_often, chip, history.records, result)

  programmings = history.records.filter(it => it.is_programming_of(chip))
  extra = try programmings.get(max_programmings)
  Contradiction { kind: :programmed_too_often, evidence: [programmings[0], extra] }
}

// Only a pass shows that the chip works, so this takes no credit away.
fn fitted_after_write_off(chip: Str, history: History) -> Contradiction? {
  claim is_found_if_shown(:fitted_after_write_off, chip, history.records, result)

  last = try history.records.last_where(it => it.is_write_off_of(chip))
  fitting = try history.records.first_where(it => it.is_fitting_of(chip) and it.at > last.at)
  if failures.fate(chip, history) is not :written_off { return none }
  Contradiction { kind: :fitted_after_write_off, evidence: [last, fitting] }
}

// The rest is what the claims above mean. It spells out each test again, so that a slip in the code
// can't be in the claims too.

spec fn fits(record: Record, chip: Str) -> Bool {
  record.chip == chip and record.event is :replaced(_)
}

spec fn is_late_fitting(last: Record, fitting: Record, chip: Str, records: [Record]) -> Bool {
  writes_off(last, chip)
    and fits(fitting, chip)
    and fitting.at > last.at
    and every record in records {
      if writes_off(record, chip) { record.at <= last.at }
    }
}

// Whether these two of the records show that the chip has this kind of contradiction. A pass with
// no programming needs only one record, which is then both.
spec fn shows(kind: Kind, one: Record, other: Record, chip: Str, records: [Record]) -> Bool {
  match kind {
    :serial_on_two_chips => false
    :chip_with_two_serials => names(one, chip) and names(other, chip) and one.serial != other.serial
    :passed_after_write_off => writes_off(one, chip) and disproves(other, one, chip)
    :programmed_after_write_off =>
      writes_off(one, chip) and programs(other, chip) and other.at > one.at
    :passed_without_programming => one == other
      and one.chip == chip
      and one.event is :passed
      and every record in records { not programs(record, chip) }
    :passed_before_programming => one.chip == chip
      and one.event is :passed
      and programs(other, chip)
      and other.at - one.at > 24h
      and every record in records {
        if programs(record, chip) { other.at <= record.at }
      }
    :programmed_too_often => {
      programmings = records.filter(record => programs(record, chip))
      programmings.first() == one and programmings.get(10) == other
    }
    :fitted_after_write_off => is_late_fitting(one, other, chip, records)
      and every write_off in records {
        every pass in records {
          not (writes_off(write_off, chip) and disproves(pass, write_off, chip))
        }
      }
  }
}

spec fn is_shown(found: Contradiction, chip: Str, records: [Record]) -> Bool {
  found.evidence.first() is some(one)
    and found.evidence.last() is some(other)
    and records.has(one)
    and records.has(other)
    and shows(found.kind, one, other, chip, records)
}

spec fn is_listed_if_shown(
  kind: Kind,
  chip: Str,
  records: [Record],
  list: [Contradiction],
) -> Bool {
  (any found in list { found.kind == kind }) or every one in records {
    every other in records { not shows(kind, one, other, chip, records) }
  }
}

// `found` is of this kind and has evidence that shows it, or else no records would.
spec fn is_found_if_shown(kind: Kind, chip: Str, records: [Record], found: Contradiction?) -> Bool {
  if found is some(one) {
    one.kind == kind and is_shown(one, chip, records)
  } else {
    every one in records {
      every other in records { not shows(kind, one, other, chip, records) }
    }
  }
}
