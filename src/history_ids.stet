// How a chip's or a unit's history is named, in the code and in the store.
import ./history { Record }

// What has a history. A unit is known by its serial number.
pub type Subject = chip | unit

// `marking` is the chip's identifier or the unit's serial number. The two may be the same text.
pub data HistoryId { agreement: Str, subject: Subject, marking: Str }

pub fn HistoryId.of_chip(agreement: Str, chip: Str) -> HistoryId {
  HistoryId { agreement, subject: :chip, marking: chip }
}

pub fn HistoryId.of_unit(agreement: Str, serial: Str) -> HistoryId {
  HistoryId { agreement, subject: :unit, marking: serial }
}

pub fn HistoryId.is_named_by(self, record: Record) -> Bool {
  match @subject {
    :chip => record.names_chip(@marking)
    :unit => record.serial == @marking
  }
}

pub fn for_histories_naming(agreement: Str, record: Record, visit: fn(HistoryId)) {
  visit(HistoryId.of_unit(agreement, record.serial))
  visit(HistoryId.of_chip(agreement, record.chip))
  if record.event is :replaced(removed) { visit(HistoryId.of_chip(agreement, removed)) }
}

// A HistoryId as a table's or an index's key. It's in stored data and in cursors, so it can't
// change. Only the functions below put one together or take one apart, except that the store's
// rules read the agreement that every key begins with.
pub type HistoryKey = (Text, Text, Text)

pub fn HistoryId.key(self) -> HistoryKey { (@agreement, @subject.name, @marking) }

// What the keys of all of an agreement's chips begin with.
pub fn chip_key_prefix(agreement: Str) -> (Text, Text) { (agreement, Subject.chip.name) }

// The history that a row of `Ledger.flags` is for.
pub fn HistoryId.of_flag(key: HistoryKey, subject: Subject) -> HistoryId {
  HistoryId { agreement: key.0, subject, marking: key.2 }
}

// The store's rules make their keys as the ledger does, so only this would show them a slip.
pub proof fn keys_are_as_stored(agreement: Text, marking: Text) {
  claim HistoryId.of_chip(agreement, marking).key() == (agreement, "chip", marking)
  claim HistoryId.of_unit(agreement, marking).key() == (agreement, "unit", marking)
}
