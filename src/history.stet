// What the stations log, and the one order in which it's read.

pub type Level = Int where 1 <= it <= 64

// `replaced` holds the chip that came out of the unit. The record's own chip is the one that went
// in.
pub type Event = replaced(Text) | programmed(Level) | failed | scrapped | passed

// A record has no id. Two that are the same in every field are one record, sent twice.
pub data Record { at: Moment, event: Event, factory: Text, station: Text, serial: Text, chip: Text }

pub fn Record.removed_chip(self) -> Text? {
  if @event is :replaced(chip) { chip } else { none }
}

pub fn Record.names_chip(self, chip: Str) -> Bool { @chip == chip or @removed_chip() == chip }

pub fn Record.is_programming_of(self, chip: Str) -> Bool {
  @event is :programmed(_) and @chip == chip
}

pub fn Record.is_pass_by(self, chip: Str) -> Bool { @event is :passed and @chip == chip }

pub fn Record.is_fitting_of(self, chip: Str) -> Bool { @event is :replaced(_) and @chip == chip }

pub fn Record.is_write_off_of(self, chip: Str) -> Bool {
  (@event is :scrapped and @chip == chip) or @removed_chip() == chip
}

pub fn chips_named_in(records: [Record]) -> Set<Text> {
  claim every chip: Text {
    result.has(chip) == any record in records { record.names_chip(chip) }
  }

  var chips = Set.of(records.map(record => record.chip))
  chips.extend(records.filter_map(record => record.removed_chip()))
  chips
}

// Records are read in the order of their times. Every other field breaks ties, so that the order
// never depends on which was uploaded first. At one instant, a pass comes last.
fn Record.position(self) -> (Moment, Int, Str, Int, Str, Str, Str, Str) {
  (rank, level, removed) = match @event {
    :replaced(chip) => (0, 0, chip[..])
    :programmed(level) => (1, Int(level), "")
    :failed => (2, 0, "")
    :scrapped => (3, 0, "")
    :passed => (4, 0, "")
  }

  (@at, rank, @factory, level, @station, @serial, @chip, removed)
}

// Everything that's counted or flagged is worked out from a History.
pub type History { pub readonly records: List<Record> }
  claim every j in 0..@records.size {
    every i in 0..j { may_precede(@records[i], @records[j]) }
  }

pub spec fn may_precede(one: Record, other: Record) -> Bool {
  one.at < other.at or (one.at == other.at and (one.event is not :passed or other.event is :passed))
}

pub fn History.of(records: [Record]) -> History {
  claim every record in records { result.records.has(record) }
  claim every record in result.records { records.has(record) }

  History { records: records.sorted_by(record => record.position()) }
}

pub fn History.into_records(take self) -> List<Record> { take @records }

pub proof fn order_is_ignored(one: [Record], another: [Record]) {
  require is_permutation(one, another)
  claim identical(History.of(one), History.of(another))
}
