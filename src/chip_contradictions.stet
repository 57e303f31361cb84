// The contradictions that a chip's history can have.
part of contradictions

spec fn fits(record: Record, chip: Str) -> Bool {
  record.chip == chip and record.event is :replaced(_)
}

spec fn is_late_fitting(last: Record, fitting: Record, chip: Str, records: [Record]) -> Bool {
  writes_off(last, chip)
    and fits(fitting, chip)
    and fitting.at > last.at
    and every record in records {
      if writes_off(record, chip) { record.at <= last.at }
    }
}

// Whether these two of the records show that the chip has this kind of contradiction. A pass with
// no programming needs only one record, which is then both.
spec fn shows(kind: Kind, one: Record, other: Record, chip: Str, records: [Record]) -> Bool {
  match kind {
    :serial_on_two_chips => false
    :chip_with_two_serials => names(one, chip) and names(other, chip) and one.serial != other.serial
    :passed_after_write_off => writes_off(one, chip) and disproves(other, one, chip)
    :programmed_after_write_off =>
      writes_off(one, chip) and programs(other, chip) and other.at > one.at
    :passed_without_programming => one == other
      and one.chip == chip
      and one.event is :passed
      and every record in records { not programs(record, chip) }
    :passed_before_programming => one.chip == chip
      and one.event is :passed
      and programs(other, chip)
      and other.at - one.at > 24h
      and every record in records {
        if programs(record, chip) { other.at <= record.at }
      }
    :programmed_too_often => {
      programmings = records.filter(record => programs(record, chip))
      programmings.first() == one and programmings.get(10) == other
    }
    :fitted_after_write_off => is_late_fitting(one, other, chip, records)
      and every write_off in records {
        every pass in records {
          not (writes_off(write_off, chip) and disproves(pass, write_off, chip))
        }
      }
  }
}

spec fn is_shown(found: Contradiction, chip: Str, records: [Record]) -> Bool {
  found.evidence.first() is some(one)
    and found.evidence.last() is some(other)
    and records.has(one)
    and records.has(other)
    and shows(found.kind, one, other, chip, records)
}

spec fn is_listed_if_shown(
  kind: Kind,
  chip: Str,
  records: [Record],
  list: [Contradiction],
) -> Bool {
  (any found in list { found.kind == kind }) or every one in records {
    every other in records { not shows(kind, one, other, chip, records) }
  }
}

// Returns one contradiction of each kind that the chip has.
pub fn in_chip(chip: Str, history: History) -> List<Contradiction> {
  // No contradiction is missed.
  claim is_listed_if_shown(:chip_with_two_serials, chip, history.records, result)
  claim is_listed_if_shown(:passed_after_write_off, chip, history.records, result)
  claim is_listed_if_shown(:programmed_after_write_off, chip, history.records, result)
  claim is_listed_if_shown(:passed_without_programming, chip, history.records, result)
  claim is_listed_if_shown(:passed_before_programming, chip, history.records, result)
  claim is_listed_if_shown(:programmed_too_often, chip, history.records, result)
  claim is_listed_if_shown(:fitted_after_write_off, chip, history.records, result)

  // However they're logged, one license never covers more than 10 units unnoticed.
  claim if result.is_empty() {
    history.records.count(record => programs(record, chip)) <= 10
  }

  // A chip that was ever written off goes unnoticed only if each fitting of it is written off too.
  claim if result.is_empty() and any record in history.records { writes_off(record, chip) } {
    every fitting in history.records {
      if fits(fitting, chip) {
        any write_off in history.records {
          writes_off(write_off, chip) and write_off.at >= fitting.at
        }
      }
    }
  }

  // None is made up. Each has records of the history as its evidence, and they show it.
  claim every found in result { is_shown(found, chip, history.records) }

  own = history.records.filter(record => record.names_chip(chip))
  programmings =
    history.records.filter(record => record.chip == chip and record.event is :programmed(_))
  var found = List<Contradiction>()

  // Reprogramming is free, so one identifier on many units would be a way to build them for
  // nothing.
  if own.first() is some(first)
      and own.first_where(record => record.serial != first.serial) is some(other) {
    found.push(Contradiction { kind: :chip_with_two_serials, evidence: [first, other] })
  }

  fate = failures.fate(chip, history)
  if fate is :revived(write_off, pass) {
    found.push(Contradiction { kind: :passed_after_write_off, evidence: [write_off, pass] })
  }

  write_offs = failures.write_offs(chip, history)
  if write_offs.first() is some(write_off)
      and programmings.first_where(record => record.at > write_off.at) is some(later) {
    found.push(Contradiction { kind: :programmed_after_write_off, evidence: [write_off, later] })
  }

  if programmings.is_empty() and own.first_where(record => record.event is :passed) is some(pass) {
    found.push(Contradiction { kind: :passed_without_programming, evidence: [pass] })
  }

  // These steps keep the search from having to try every combination of kinds.
  prove is_listed_if_shown(:programmed_after_write_off, chip, history.records, found)
  prove is_listed_if_shown(:passed_without_programming, chip, history.records, found)
  prove every one in found { is_shown(one, chip, history.records) }

  if early_pass(chip, history) is some((pass, first)) {
    found.push(Contradiction { kind: :passed_before_programming, evidence: [pass, first] })
  }

  if programmings.get(max_programmings) is some(extra) {
    found.push(Contradiction { kind: :programmed_too_often, evidence: [programmings[0], extra] })
  }

  // Only a pass shows that the chip works, so this takes no credit away.
  if fate is :written_off and late_fitting(chip, history, write_offs) is some((last, fitting)) {
    found.push(Contradiction { kind: :fitted_after_write_off, evidence: [last, fitting] })
  }

  found
}

// The logs can't tell rework from new units that are all logged as one chip and serial number, so
// the auditor is told of any more than this.
const max_programmings = 10

// Returns the chip's last write-off, and the first replacement that fitted it later than that.
fn late_fitting(chip: Str, history: History, write_offs: [Record]) -> (Record, Record)? {
  proved require write_offs == failures.write_offs(chip, history)
  claim if result is some((last, fitting)) {
    history.records.has(last)
      and history.records.has(fitting)
      and is_late_fitting(last, fitting, chip, history.records)
  }

  claim if result is none {
    every one in history.records {
      every other in history.records { not is_late_fitting(one, other, chip, history.records) }
    }
  }

  last = try write_offs.last()
  fitting = try history.records.first_where(
    it => it.chip == chip and it.event is :replaced(_) and it.at > last.at
  )
  (last, fitting)
}

// How far a tester's clock may be behind a programmer's before the auditor is told.
const max_clock_error = 24h

// Returns the chip's earliest pass and its first programming, if the pass is dated too early.
fn early_pass(chip: Str, history: History) -> (Record, Record)? {
  claim if result is some((pass, first)) {
    history.records.has(pass)
      and history.records.has(first)
      and shows(:passed_before_programming, pass, first, chip, history.records)
      and every record in history.records {
        if record.chip == chip and record.event is :passed { pass.at <= record.at }
      }
  }

  claim if result is none {
    every one in history.records {
      every other in history.records {
        not shows(:passed_before_programming, one, other, chip, history.records)
      }
    }
  }

  pass = try history.records.first_where(it => it.chip == chip and it.event is :passed)
  first = try history.records.first_where(it => it.chip == chip and it.event is :programmed(_))
  if first.at - pass.at > max_clock_error { (pass, first) } else { none }
}
