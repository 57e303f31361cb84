// Setting mistaken records aside, and restoring them.
//
// A record that's set aside moves to a table of its own, under the same key. So nothing that works
// out a count or a flag can come across it.
part of ledger

// `ruling` is the id of the one that set it aside.
pub data Aside { record: Record, ruling: Int }

// A record is found by each history that it's in.
pub data AsideIndexes { history: store.Index<HistoryKey> }

pub AsideIndexes is store.Indexes<RecordKey, Aside> {
  fn add_keys(edit self, key: RecordKey, aside: Aside) {
    for_histories_naming(key.0, aside.record, id => @history.add(id.key()))
  }
}

// The records that name this chip or serial number, and are set aside.
pub fn Ledger.asides_of(self, id: HistoryId) -> List<Aside> {
  @asides.all_with_key(it => it.history, id.key()).values()
}

// Where each of these records is stored, in either table. It leaves out those that aren't stored.
pub fn Ledger.keys_of(self, agreement: Str, records: [Record]) -> Map<Record, RecordKey> {
  claim every _, key in result { key.0 == agreement }

  wanted = Set.of(records)
  var keys = Map<Record, RecordKey>()
  for chip in Set.of(records.map(record => record.chip)) {
    for ((_, _, place), record) in @records.all().under((agreement, chip)).to_list() {
      if wanted.has(record) { keys[record] = (agreement, chip, place) }
    }

    for ((_, _, place), aside) in @asides.all().under((agreement, chip)).to_list() {
      if wanted.has(aside.record) { keys[aside.record] = (agreement, chip, place) }
    }
  }

  keys
}

// Sets aside those of the records that are stored, and aren't set aside yet.
pub fn Ledger.set_aside(edit self, agreement: Str, prices: Prices, records: [Record], ruling: Int) {
  gone = @move_aside(agreement, records, ruling)
  for record in gone {
    @edit_account(agreement, record.factory, account => account.records_set_aside += 1)
  }

  @count_out(agreement, prices, gone)
}

// Restores those of the records that are set aside. That's then just like uploading them late.
pub fn Ledger.restore(edit self, agreement: Str, prices: Prices, records: [Record]) {
  restored = @move_back(agreement, records)
  for record in restored {
    @edit_account(agreement, record.factory, account => account.records_set_aside -= 1)
  }

  @count_in(agreement, prices, restored)
}

// This and `move_back` return the records that they moved.
fn Ledger.move_aside(edit self, agreement: Str, records: [Record], ruling: Int) -> List<Record> {
  claim has_only_set_aside(old self, self, agreement)
  claim @has_only_opened(old self, agreement) and @hides_nothing(old self)

  var moved = List<Record>()
  for _, key in @keys_of(agreement, records) {
    invariant has_only_set_aside(old self, self, agreement)
    invariant @has_only_opened(old self, agreement)
    invariant @hides_nothing(old self)

    record = @records.get(key) else continue
    for_histories_naming(agreement, record, id => @revise(id))
    @records.remove(key)
    @asides.insert(key, Aside { record, ruling })
    moved.push(record)
  }

  moved
}

fn Ledger.move_back(edit self, agreement: Str, records: [Record]) -> List<Record> {
  claim has_only_set_aside(self, old self, agreement)
  claim @has_only_opened(old self, agreement) and @hides_nothing(old self)

  var moved = List<Record>()
  for _, key in @keys_of(agreement, records) {
    invariant has_only_set_aside(self, old self, agreement)
    invariant @has_only_opened(old self, agreement)
    invariant @hides_nothing(old self)

    record = @asides.get(key)?.record else continue
    for_histories_naming(agreement, record, id => @revise(id))
    @asides.remove(key)
    @records.insert(key, record)
    moved.push(record)
  }

  moved
}

// Brings the counts and flags up to date with these records' having been set aside.
fn Ledger.count_out(edit self, agreement: Str, prices: Prices, gone: [Record]) {
  named = chips_named_in(gone)
  var serials = Set.of(gone.map(record => record.serial))
  for chip in named.union(@chips_no_longer_revived_by(agreement, gone)) {
    history = @chip_history(agreement, chip)
    @judge_chip(agreement, chip, history)
    @recount(agreement, chip, history, prices)

    if named.has(chip) {
      @clear_unused_shares(agreement, chip, history)

      // Without its first programming, it may be a spare for a unit that no record here names.
      if @spares.get((agreement, chip)) is some(serial) { serials.add(serial) }
    } else if failures.fate(chip, history) is not :revived(_, _) {
      @revise(HistoryId.of_chip(agreement, chip))
    }
  }

  for serial in serials { @judge_unit(agreement, serial) }
}

// A factory pays nothing for a chip once all of its programmings of it are set aside.
fn Ledger.clear_unused_shares(edit self, agreement: Str, chip: Str, history: History) {
  programmings = history.records.filter(record => record.event is :programmed(_))
  payers = Set.of(programmings.map(record => record.factory))
  for (_, _, factory) in @shares.all().under((agreement, chip)).keys() {
    if not payers.has(factory) { @set_share(agreement, chip, factory, Counts {}) }
  }
}

// Returns the chips that have a scrap which one of these records disproved, and no other pass of
// that unit does. Something else may still revive such a chip, so its history has to be read.
fn Ledger.chips_no_longer_revived_by(self, agreement: Str, gone: [Record]) -> Set<Text> {
  var chips = Set<Text>()
  for serial, pass in failures.last_by_serial(gone.filter(record => record.event is :passed)) {
    for scrap in @scraps_of(agreement, serial) {
      if scrap.at <= pass.at and @next_pass(agreement, scrap) is none { chips.add(scrap.chip) }
    }
  }

  chips
}
