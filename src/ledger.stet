// Every record that has been accepted, and the counts and flags that follow from them.
//
// The records are the only facts. Whenever one is added, each chip and unit that it bears on is
// judged again from its whole history, so a late log has the same effect as a punctual one.
import server/store
import ./contradictions
import ./counts { Counts }
import ./history { History, Record }
import ./terms { Prices }

// An agreement, a chip, and how many of that chip's records arrived before this one.
pub type RecordKey = (Text, Text, Int)

// Each key begins with the agreement.
pub data RecordIndexes {
  serial: store.Index<(Text, Text)>,
  removed_chip: store.Index<(Text, Text)>,
  scrapped_serial: store.Index<(Text, Text)>,
  // By serial number and time. The factory and the station break ties, or else arrival would.
  pass: store.Index<(Text, Text, Moment, Text, Text)>,
}

pub RecordIndexes is store.Indexes<RecordKey, Record> {
  fn add_keys(edit self, key: RecordKey, record: Record) {
    (agreement, _, _) = key
    @serial.add((agreement, record.serial))
    match record.event {
      :replaced(chip) => @removed_chip.add((agreement, chip))
      :scrapped => @scrapped_serial.add((agreement, record.serial))
      :passed => @pass.add((agreement, record.serial, record.at, record.factory, record.station))
      :programmed(_) | :failed => {}
    }
  }
}

// What one chip adds to one factory's account. `account` is that account's key.
pub data Share { account: (Text, Text), counts: Counts }

pub data Account { counts: Counts = Counts {}, records: Size = 0 }

// What has a contradictory history. A unit is known by its serial number.
pub type Subject = chip | unit

pub type Ledger {
  pub readonly records: store.Table<RecordKey, Record, store.InMemory, RecordIndexes> =
    store.Table(),
  // By agreement, chip and factory.
  pub readonly shares: store.Table<(Text, Text, Text), Share> = store.Table(),
  // By agreement and factory.
  pub readonly accounts: store.Table<(Text, Text), Account> = store.Table(),
  // By agreement, the subject's name, and the chip or the serial number.
  pub readonly flags: store.Table<(Text, Text, Text), Subject> = store.Table(),
}

pub Ledger is store.Tables

pub fn Ledger.new() -> Ledger { Ledger {} }

// A factory has no row until its first upload.
pub fn Ledger.account(self, agreement: Str, factory: Str) -> Account {
  @accounts.get((agreement, factory)) else Account {}
}

spec fn Ledger.holds(self, agreement: Str, record: Record) -> Bool {
  any key: RecordKey { key.0 == agreement and @records.row(key) == record }
}

fn Ledger.records_of_chip(self, agreement: Str, chip: Str) -> List<Record> {
  claim every record in result { @holds(agreement, record) }

  @records.all().under((agreement, chip)).values()
}

pub fn Ledger.count_naming_serial(self, agreement: Str, serial: Str) -> Int {
  @records.count_by(it => it.serial, (agreement, serial))
}

pub fn Ledger.count_naming_chip(self, agreement: Str, chip: Str) -> Int {
  @records.count_under((agreement, chip))
    + @records.count_by(it => it.removed_chip, (agreement, chip))
}

pub fn Ledger.unit_history(self, agreement: Str, serial: Str) -> History {
  claim every record in result.records { record.serial == serial and @holds(agreement, record) }
  claim every record: Record {
    if record.serial == serial and @holds(agreement, record) { result.records.has(record) }
  }

  found = @records.all_with_key(it => it.serial, (agreement, serial)).values()

  // A search finds the first claim far more surely if it's shown this before the sort.
  prove every record in found { record.serial == serial and @holds(agreement, record) }
  History.of(found)
}

// Has every record that names the chip, and the next pass of each unit that was scrapped with it.
// `chips_affected_by` has to match this.
pub fn Ledger.chip_history(self, agreement: Str, chip: Str) -> History {
  claim every record in result.records { @holds(agreement, record) }
  claim every key: RecordKey {
    if key.0 == agreement
        and @records.row(key) is some(record)
        and (key.1 == chip or record.event == :replaced(chip)) {
      result.records.has(record)
    }
  }

  own = @records_of_chip(agreement, chip)
  removals = @records.all_with_key(it => it.removed_chip, (agreement, chip)).values()
  var passes_with_other_chips = List<Record>()
  prove every record in own { @holds(agreement, record) }
  prove every record in removals { @holds(agreement, record) }
  for scrap in own.filter(record => record.event is :scrapped) {
    invariant every pass in passes_with_other_chips { @holds(agreement, pass) }

    if @next_pass(agreement, scrap) is some(pass) and pass.chip != chip {
      passes_with_other_chips.push(pass)
    }
  }

  History.of(own + removals + Set.of(passes_with_other_chips).keys())
}

// That it finds the right pass is only tested.
fn Ledger.next_pass(self, agreement: Str, scrap: Record) -> Record? {
  claim if result is some(pass) { @holds(agreement, pass) }

  passes = @records.all_by(it => it.pass).under((agreement, scrap.serial))
  passes.from((agreement, scrap.serial, scrap.at)).limit(1).values().first()
}

// Returns the chips whose histories may include one of these records.
fn Ledger.chips_affected_by(self, agreement: Str, records: [Record]) -> Set<Text> {
  var chips = history.chips_named_in(records)
  for serial in Set.of(records.filter(record => record.event is :passed).map(pass => pass.serial)) {
    for (_, chip, _) in @records
        .all_with_key(it => it.scrapped_serial, (agreement, serial))
        .keys() {
      chips.add(chip)
    }
  }

  chips
}

// Adds the records that aren't there yet, and returns how many that was. Each of their levels has
// to have a price.
pub fn Ledger.add(edit self, agreement: Str, prices: Prices, records: [Record]) -> Size {
  // It reads only the histories that the records name, so the quotas limit the work of each record.
  claim before Ledger.records_of_chip(_, _, chip) {
    any record in records { record.names_chip(chip) }
  }

  claim before Ledger.unit_history(_, _, serial) {
    any record in records { record.serial == serial }
  }

  added = @keep_new(agreement, records)
  for chip in @chips_affected_by(agreement, added) {
    history = @chip_history(agreement, chip)
    @recount(agreement, chip, history, prices)
    @set_flag(agreement, :chip, chip, not contradictions.in_chip(chip, history).is_empty())
  }

  for serial in Set.of(added.map(record => record.serial)) {
    found = contradictions.in_unit(@unit_history(agreement, serial))
    @set_flag(agreement, :unit, serial, found is not none)
  }

  added.size
}

// Returns those of the records that were new.
fn Ledger.keep_new(edit self, agreement: Str, records: [Record]) -> List<Record> {
  claim every record in result { records.has(record) }

  var added = List<Record>()
  for chip, arrivals in records.group_by(record => record.chip) {
    var known = Set.of(@records_of_chip(agreement, chip))
    for record in arrivals {
      if known.has(record) { continue }
      @records.insert((agreement, chip, known.size), record)
      @edit_account(agreement, record.factory, account => account.records += 1)
      known.add(record)
      added.push(record)
    }
  }

  added
}

// Returns the agreement and the identifier of each chip that has been both fitted and taken out.
pub fn Ledger.moved_chips(self) -> Set<(Text, Text)> {
  fitted = @records.all_by(it => it.removed_chip).keys().map(key => (key.0, key.1))
  Set.of(fitted.filter(key => @records.count_by(it => it.removed_chip, key) > 0))
}

// Whether the chip's stored shares are what its records come to.
pub fn Ledger.is_counted_right(self, agreement: Str, chip: Str, prices: Prices) -> Bool {
  counts.by_factory(chip, @chip_history(agreement, chip), prices)
    .all((factory, now) => @shares.get((agreement, chip, factory))?.counts == now)
}

pub fn Ledger.recount(edit self, agreement: Str, chip: Str, history: History, prices: Prices) {
  // A factory that has programmed a chip always has a share in it, so none is ever left over.
  for factory, now in counts.by_factory(chip, history, prices) {
    share = @shares.get((agreement, chip, factory))
      else Share { account: (agreement, factory), counts: Counts {} }
    if share.account != (agreement, factory) { panic("a share is in another factory's account") }
    was = share.counts
    if now == was { continue }
    @shares.put((agreement, chip, factory), Share { ..share, counts: now })
    @edit_account(
      agreement,
      factory,
      account => account.counts = account.counts.minus(was).plus(now),
    )
  }
}

fn Ledger.set_flag(edit self, agreement: Str, subject: Subject, id: Str, is_flagged: Bool) {
  key: (Text, Text, Text) = (agreement, subject.name, id)
  if is_flagged == @flags.has(key) { return }
  if is_flagged { @flags.insert(key, subject) } else { @flags.remove(key) }
}

fn Ledger.edit_account(edit self, agreement: Str, factory: Str, change: fn(edit Account)) {
  var account = @account(agreement, factory)
  change(edit account)
  @accounts.put((agreement, factory), account)
}
