// Setting mistaken records aside, and restoring them.
//
// A record that's set aside moves to a table of its own, under the same key. So nothing that works
// out a count or a flag can come across it.
part of ledger

// `ruling` is the id of the one that set it aside.
pub data Aside { record: Record, ruling: Int }

// A record is found by each history that it's in.
pub data AsideIndexes { history: store.Index<HistoryKey> }

pub AsideIndexes is store.Indexes<RecordKey, Aside> {
  fn add_keys(edit self, key: RecordKey, aside: Aside) {
    for named in histories_naming(key.0, aside.record) { @history.add(named) }
  }
}

// The records that name this chip or serial number, and are set aside.
pub fn Ledger.asides_of(self, agreement: Str, subject: Subject, id: Str) -> List<Aside> {
  @asides.all_with_key(it => it.history, (agreement, subject.name, id)).values()
}

fn Ledger.asides_under(self, agreement: Str, chip: Str) -> List<Record> {
  @asides.all().under((agreement, chip)).values().map(aside => aside.record)
}

pub type Standing = counted | set_aside

// Leaves out those of the records that aren't stored.
pub fn Ledger.standings(self, agreement: Str, records: [Record]) -> Map<Record, Standing> {
  wanted = Set.of(records)
  var found = Map<Record, Standing>()
  for chip in Set.of(records.map(record => record.chip)) {
    for record in @records_of_chip(agreement, chip) {
      if wanted.has(record) { found[record] = :counted }
    }

    for record in @asides_under(agreement, chip) {
      if wanted.has(record) { found[record] = :set_aside }
    }
  }

  found
}

// Sets aside those of the records that are stored, and aren't set aside yet.
pub fn Ledger.set_aside(edit self, agreement: Str, prices: Prices, records: [Record], ruling: Int) {
  wanted = Set.of(records)
  var moved = List<Record>()
  for chip in Set.of(records.map(record => record.chip)) {
    for key in @records.all().under((agreement, chip)).keys() {
      record = @records.get(key) else panic("a record has gone")
      if not wanted.has(record) { continue }
      @records.remove(key)
      @asides.insert(key, Aside { record, ruling })
      @edit_account(agreement, record.factory, account => account.records_set_aside += 1)
      for named in histories_naming(agreement, record) { @revise(named) }
      moved.push(record)
    }
  }

  @count_out(agreement, prices, moved)
}

// Restores those of the records that are set aside. That's then just like uploading them late.
pub fn Ledger.restore(edit self, agreement: Str, prices: Prices, records: [Record]) {
  wanted = Set.of(records)
  var moved = List<Record>()
  for chip in Set.of(records.map(record => record.chip)) {
    for key in @asides.all().under((agreement, chip)).keys() {
      record = @asides.get(key)?.record else panic("a record has gone")
      if not wanted.has(record) { continue }
      @asides.remove(key)
      @records.insert(key, record)
      @edit_account(agreement, record.factory, account => account.records_set_aside -= 1)
      for named in histories_naming(agreement, record) { @revise(named) }
      moved.push(record)
    }
  }

  @count_in(agreement, prices, moved)
}

// Brings the counts and flags up to date with these records' having been set aside.
fn Ledger.count_out(edit self, agreement: Str, prices: Prices, gone: [Record]) {
  named = chips_named_in(gone)
  var serials = Set.of(gone.map(record => record.serial))
  for chip in named.union(@chips_no_longer_revived_by(agreement, gone)) {
    history = @chip_history(agreement, chip)
    @judge_chip(agreement, chip, history)
    @recount(agreement, chip, history, prices)

    if named.has(chip) {
      @clear_unused_shares(agreement, chip, history)

      // Without its first programming, it may be a spare for a unit that no record here names.
      if @spares.get((agreement, chip)) is some(serial) { serials.add(serial) }
    } else if failures.fate(chip, history) is not :revived(_, _) {
      @revise((agreement, Subject.chip.name, chip))
    }
  }

  for serial in serials { @judge_unit(agreement, serial) }
}

// A factory pays nothing for a chip once all of its programmings of it are set aside.
fn Ledger.clear_unused_shares(edit self, agreement: Str, chip: Str, history: History) {
  programmings = history.records.filter(record => record.event is :programmed(_))
  payers = Set.of(programmings.map(record => record.factory))
  for (_, _, factory) in @shares.all().under((agreement, chip)).keys() {
    if not payers.has(factory) { @set_share(agreement, chip, factory, Counts {}) }
  }
}

// Returns the chips that have a scrap which one of these records disproved, and no other pass of
// that unit does. Something else may still revive such a chip, so its history has to be read.
fn Ledger.chips_no_longer_revived_by(self, agreement: Str, gone: [Record]) -> Set<Text> {
  var chips = Set<Text>()
  for serial, pass in failures.last_by_serial(gone.filter(record => record.event is :passed)) {
    for scrap in @scraps_of(agreement, serial) {
      if scrap.at <= pass.at and @next_pass(agreement, scrap) is none { chips.add(scrap.chip) }
    }
  }

  chips
}
