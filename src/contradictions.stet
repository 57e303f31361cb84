// Finds records that can't all be true of honest production. A log that arrives late may explain
// one, and it then goes away. A unit's check and a chip's are each in a part of their own.
part chip_contradictions, repairs, unit_contradictions

import ./charges { programs }
import ./failures { disproves, writes_off }
import ./history { History, Record }
import ./units { Unit, has_no_repeat, has_no_replacement, is_same_step, stands_for }

// A history's version has the positions of its kinds, so add any new one at the end.
pub type Kind =
  | serial_on_two_chips
  | chip_with_two_serials
  | passed_after_write_off
  | programmed_after_write_off
  | passed_without_programming
  | passed_before_programming
  | programmed_too_often
  | fitted_after_write_off

pub data Contradiction { kind: Kind, evidence: List<Record> }

spec fn names(record: Record, chip: Str) -> Bool {
  record.chip == chip or (record.event is :replaced(removed) and removed == chip)
}
