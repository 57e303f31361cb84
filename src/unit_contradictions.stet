// A unit's one contradiction, that its serial number is on two chips. repairs.stet proves more.
part of contradictions

spec fn was_removed(chip: Str, records: [Record]) -> Bool {
  any record in records { record.event is :replaced(removed) and removed == chip }
}

// Only a pass or a replacement says which chip is fitted. These two disagree if the later one finds
// another chip than the earlier one left, with no replacement between them.
spec fn disagree(records: [Record], earlier: Int, later: Int) -> Bool {
  0 <= earlier < later < records.size
    and records[earlier].event is :passed | :replaced(_)
    and has_no_replacement(records, earlier + 1, later)
    and match records[later].event {
      :passed => records[later].chip != records[earlier].chip
      :replaced(removed) => removed != records[earlier].chip
      else => false
    }
}

// The unit has had another chip, and no replacement put this one in or took it out.
spec fn is_stray(chip: Str, records: [Record]) -> Bool {
  (any other in records { other.chip != chip or other.event is :replaced(_) })
    and every record in records { not (record.event is :replaced(_) and names(record, chip)) }
}

pub spec fn is_explained(records: [Record]) -> Bool {
  (every later in 0..records.size {
    every earlier in 0..later { not disagree(records, earlier, later) }
  }) and every record in records { not is_stray(record.chip, records) }
}

// Several chips are explained only if replacements lead from each to the next, and each pass was by
// the chip that was fitted at the time. A chip may be programmed before it's fitted, and fail a
// test after it's taken out.
pub fn in_unit(unit: Unit) -> Contradiction? {
  claim (result is none) == is_explained(unit.records)

  // The evidence is two of the unit's own records.
  claim if result is some(found) {
    found.kind is :serial_on_two_chips
      and found.evidence.size == 2
      and every record in found.evidence { unit.records.has(record) }
  }

  // Two chips go unflagged only if a replacement took one of them out.
  claim if result is none {
    every one in unit.records {
      every other in unit.records {
        one.chip == other.chip
          or was_removed(one.chip, unit.records)
          or was_removed(other.chip, unit.records)
      }
    }
  }

  // A unit that has only ever had one chip is never flagged.
  claim if result is not none {
    any record in unit.records {
      record.event is :replaced(_) or record.chip != unit.records[0].chip
    }
  }

  // `fitted` is the chip that the unit has so far, and `witness` is the record that says so.
  var witness =
    unit.records.first_where(record => record.event is :replaced(_)) else try unit.records.first()
  var fitted = witness.removed_chip() else witness.chip

  // `source` is the witness's position. Until the first replacement is reached, it's still ahead.
  spec records = unit.records
  spec var source = records.find_where(record => record.event is :replaced(_)) else 0
  for at, record in unit.records {
    invariant 0 <= source < records.size and witness == records[source]
    invariant if witness.event is :replaced(removed) {
      if source < at {
        fitted == witness.chip and has_no_replacement(records, source + 1, at)
      } else {
        fitted == removed and has_no_replacement(records, 0, source)
      }
    } else {
      fitted == witness.chip and has_no_replacement(records, 0, records.size)
    }

    invariant every i in 0..at {
      if records[i].event is :passed | :replaced(_) and has_no_replacement(records, i + 1, at) {
        records[i].chip == fitted
      }
    }

    invariant every i in 0..at {
      if records[i].event is :replaced(_) {
        records[i].chip == fitted or was_removed(records[i].chip, records)
      }
    }

    invariant every later in 0..at {
      every earlier in 0..later { not disagree(records, earlier, later) }
    }

    match record.event {
      :replaced(removed) => {
        if removed != fitted { return two_chips(witness, record) }
        witness = record
        fitted = record.chip
        spec source = at
      }
      :passed => {
        prove if record.chip != fitted {
          disagree(records, source, at)
            or disagree(records, at, source)
            or is_stray(record.chip, records)
        }

        if record.chip != fitted { return two_chips(witness, record) }
      }
      :programmed(_) | :failed | :scrapped => {}
    }
  }

  removed_chips = Set.of(unit.records.filter_map(record => record.removed_chip()))
  stray = try unit.records.first_where(
    record => record.chip != fitted and not removed_chips.has(record.chip)
  )
  prove every record in records {
    if record.event is :replaced(removed) { removed_chips.has(removed) }
  }

  prove not was_removed(stray.chip, records)
  two_chips(witness, stray)
}

fn two_chips(one: Record, other: Record) -> Contradiction {
  Contradiction { kind: :serial_on_two_chips, evidence: History.of([one, other]).records }
}
