// Proves that an honest unit is exactly one new unit, however many of its chips were dead, and
// whichever came back. Nothing calls this code.
import ./contradictions { in_unit, is_explained, stays_fitted, stays_out }
import ./history { Record }
import ./units { Unit, is_replacement_at, loses_license, moves, was_programmed }

// Of the chips that were programmed for a unit, one isn't a replacement.
pub proof fn a_unit_is_counted(unit: Unit, chip: Text) {
  require was_programmed(chip, unit.records)
  claim if units.replacement_chips(unit) returns replacements {
    any record in unit.records {
      record.event is :programmed(_) and not replacements.has(record.chip)
    }
  }

  has_an_original(unit.records, chip)
}

// Unless the unit is flagged, all the others are.
pub proof fn a_unit_is_counted_once(unit: Unit, one: Text, other: Text) {
  require in_unit(unit) is none
  require was_programmed(one, unit.records) and was_programmed(other, unit.records) and one != other
  claim units.replacement_chips(unit).has(one) or units.replacement_chips(unit).has(other)

  records = unit.records
  (first, second) = (first_move(one, records), first_move(other, records))

  // The one that's moved later is a replacement. If one replacement moves both, it's the one that
  // went in.
  if first < second { comes_later(records, one, other) }
  if second < first { comes_later(records, other, one) }
}

// If this chip is a replacement, try the one that came out before it, and so on.
proof fn has_an_original(records: [Record], chip: Text) {
  require was_programmed(chip, records)
  claim any record in records {
    record.event is :programmed(_)
      and every at in 0..records.size { not is_replacement_at(records, at, record.chip) }
  }

  decreases first_move(chip, records)

  at = first_move(chip, records)
  if is_replacement_at(records, at, chip)
      and range_list(0, at + 1).first_where(i => loses_license(records, i)) is some(loss)
      and records[loss].event is :replaced(removed) {
    if first_move(removed, records) < at { has_an_original(records, removed) }
  }
}

proof fn comes_later(records: [Record], earlier: Text, later: Text) {
  require is_explained(records) and was_programmed(earlier, records)
  require first_move(earlier, records) < first_move(later, records) < records.size
  claim is_replacement_at(records, first_move(later, records), later)

  (first, second) = (first_move(earlier, records), first_move(later, records))
  if records[second].event == :replaced(later) { stays_out(records, later, first, second) }
  stays_fitted(records, first, second)
}

// The position of the first replacement that names the chip, or the end if none does.
spec fn first_move(chip: Str, records: [Record]) -> Int {
  claim 0 <= result <= records.size
  claim result == records.size or moves(records[result], chip)
  claim every earlier in 0..result { not moves(records[earlier], chip) }

  records.find_where(record => moves(record, chip)) else records.size
}
