// Every record that has been accepted, and the counts and flags that follow from them.
//
// The records are the only facts. Whenever one is added, each chip and unit that it names is judged
// again from its whole history, so a late log has the same effect as a punctual one. A record also
// bears on chips that it doesn't name. A pass revives those that were scrapped in its unit, and a
// programming or a replacement can change which of the unit's spares is the new unit. There may be
// thousands, so their histories aren't read.
part asides, edits, settlements

import server/store
import ./charges
import ./contradictions { Kind }
import ./counts { Counts }
import ./failures
import ./history { History, Record, chips_named_in }
import ./history_ids { HistoryId, HistoryKey, Subject, for_histories_naming }
import ./terms { Prices }
import ./units { Unit }

// An agreement, a chip, and how many of that chip's records arrived before this one.
pub type RecordKey = (Text, Text, Int)

// Each key begins with the agreement.
pub data RecordIndexes {
  serial: store.Index<(Text, Text)>,
  removed_chip: store.Index<(Text, Text)>,
  scrapped_serial: store.Index<(Text, Text)>,
  // By serial number and time. The factory and the station break ties, or else arrival would.
  pass: store.Index<(Text, Text, Moment, Text, Text)>,
  // The same order for one factory's passes, so finding one never means walking past others'.
  own_pass: store.Index<(Text, Text, Text, Moment, Text)>,
}

pub RecordIndexes is store.Indexes<RecordKey, Record> {
  fn add_keys(edit self, key: RecordKey, record: Record) {
    (agreement, _, _) = key
    @serial.add((agreement, record.serial))
    match record.event {
      :replaced(chip) => @removed_chip.add((agreement, chip))
      :scrapped => @scrapped_serial.add((agreement, record.serial))
      :passed => {
        @pass.add((agreement, record.serial, record.at, record.factory, record.station))
        @own_pass.add((agreement, record.serial, record.factory, record.at, record.station))
      }
      :programmed(_) | :failed => {}
    }
  }
}

// What one chip adds to one factory's account. `account` is that account's key.
pub data Share { account: (Text, Text), counts: Counts }

// `records` includes those that are set aside.
pub data Account { counts: Counts = Counts {}, records: Size = 0, records_set_aside: Size = 0 }

pub type Ledger {
  // Each record is in one of these two tables. Only those in the first are counted or flagged.
  pub readonly records: store.Table<RecordKey, Record, store.InMemory, RecordIndexes> =
    store.Table(),
  pub readonly asides: store.Table<RecordKey, Aside, store.InMemory, AsideIndexes> = store.Table(),
  // By agreement, chip and factory.
  pub readonly shares: store.Table<(Text, Text, Text), Share> = store.Table(),
  // By agreement and chip, the unit that it's a spare for (`charges.spare_for`). That unit's
  // records decide whether it's a replacement. Any other chip is a new unit.
  pub readonly spares: store.Table<(Text, Text), Text> = store.Table(),
  // By agreement and factory.
  pub readonly accounts: store.Table<(Text, Text), Account> = store.Table(),
  pub readonly flags: store.Table<HistoryKey, Subject> = store.Table(),
  // This rises when a record that names the history is set aside or restored, or setting another
  // aside takes away one of its contradictions. It's part of the history's `Version`.
  pub readonly revisions: store.Table<HistoryKey, Int> = store.Table(),
  // The histories that are settled now, each with its version. Any other with a flag is open.
  pub readonly settlements: store.Table<HistoryKey, Version> = store.Table(),
}

pub Ledger is store.Tables

pub fn Ledger.new() -> Ledger { Ledger {} }

// A factory has no row until its first upload.
pub fn Ledger.account(self, agreement: Str, factory: Str) -> Account {
  @accounts.get((agreement, factory)) else Account {}
}

// Those that are set aside count too, since they may be restored.
pub fn Ledger.has_records(self, agreement: Str) -> Bool {
  @records.count_under(agreement) > 0 or @asides.count_under(agreement) > 0
}

pub spec fn Ledger.holds(self, agreement: Str, record: Record) -> Bool {
  any key: RecordKey { key.0 == agreement and @records.row(key) == record }
}

fn Ledger.records_of_chip(self, agreement: Str, chip: Str) -> List<Record> {
  claim every record in result { @holds(agreement, record) }

  @records.all().under((agreement, chip)).values()
}

// How many records name this chip or serial number, including those that are set aside.
pub fn Ledger.count_naming(self, id: HistoryId) -> Int {
  HistoryId { agreement, subject, marking } = id
  counted = match subject {
    :chip => @records.count_under((agreement, marking))
      + @records.count_by(it => it.removed_chip, (agreement, marking))
    :unit => @records.count_by(it => it.serial, (agreement, marking))
  }

  counted + @asides.count_by(it => it.history, id.key())
}

pub fn Ledger.history(self, id: HistoryId) -> History {
  match id.subject {
    :chip => @chip_history(id.agreement, id.marking)
    :unit => @unit_history(id.agreement, id.marking)
  }
}

pub fn Ledger.unit_history(self, agreement: Str, serial: Str) -> History {
  claim every record in result.records { record.serial == serial and @holds(agreement, record) }
  claim every record: Record {
    if record.serial == serial and @holds(agreement, record) { result.records.has(record) }
  }

  found = @records.all_with_key(it => it.serial, (agreement, serial)).values()

  // A search finds the first claim far more surely if it's shown this before the sort.
  prove every record in found { record.serial == serial and @holds(agreement, record) }
  History.of(found)
}

// Has every record that names the chip, and the next pass of each unit that was scrapped with it.
// So a pass bears on chips that it doesn't name, and `chips_revived_by` has to match this.
//
// Given `only_factory`, it's what the history would be if no other factory had logged anything.
pub fn Ledger.chip_history(self, agreement: Str, chip: Str, only_factory: Str? = none) -> History {
  claim every record in result.records { @holds(agreement, record) and is_by(record, only_factory) }
  claim every key: RecordKey {
    if key.0 == agreement
        and @records.row(key) is some(record)
        and (key.1 == chip or record.event == :replaced(chip))
        and is_by(record, only_factory) {
      result.records.has(record)
    }
  }

  own = @records_of_chip(agreement, chip)
  removals = @records.all_with_key(it => it.removed_chip, (agreement, chip)).values()
  prove every record in removals { @holds(agreement, record) }
  var named = own + removals
  if only_factory is some(factory) { named.retain(record => record.factory == factory) }
  prove every record in named { @holds(agreement, record) and is_by(record, only_factory) }

  var passes_with_other_chips = List<Record>()
  for scrap in named.filter(record => record.event is :scrapped) {
    invariant every pass in passes_with_other_chips {
      @holds(agreement, pass) and is_by(pass, only_factory)
    }

    if @next_pass(agreement, scrap, only_factory) is some(pass) and pass.chip != chip {
      passes_with_other_chips.push(pass)
    }
  }

  History.of(named + Set.of(passes_with_other_chips).keys())
}

spec fn is_by(record: Record, only_factory: Str?) -> Bool {
  only_factory is none or only_factory == record.factory
}

// The scrapped unit's first pass from then on. That it finds the right one is only tested.
fn Ledger.next_pass(self, agreement: Str, scrap: Record, only_factory: Str? = none) -> Record? {
  claim if result is some(pass) { @holds(agreement, pass) and is_by(pass, only_factory) }

  if only_factory is some(factory) {
    own = @records.all_by(it => it.own_pass).under((agreement, scrap.serial, factory))
    return own.from((agreement, scrap.serial, factory, scrap.at)).limit(1).values().first()
  }

  passes = @records.all_by(it => it.pass).under((agreement, scrap.serial))
  passes.from((agreement, scrap.serial, scrap.at)).limit(1).values().first()
}

// Returns the chips that were scrapped in a unit which one of these records shows to pass.
fn Ledger.chips_revived_by(self, agreement: Str, records: [Record]) -> Set<Text> {
  claim every chip in result {
    any scrap: Record {
      @holds(agreement, scrap)
        and failures.writes_off(scrap, chip)
        and any pass in records { failures.disproves(pass, scrap, chip) }
    }
  }

  claim every scrap: Record {
    every pass in records {
      if @holds(agreement, scrap)
          and scrap.event is :scrapped
          and pass.serial == scrap.serial
          and failures.disproves(pass, scrap, scrap.chip) {
        result.has(scrap.chip)
      }
    }
  }

  last_passes = failures.last_by_serial(records.filter(record => record.event is :passed))
  var chips = Set<Text>()
  for serial, pass in last_passes {
    invariant every scrap: Record {
      if @holds(agreement, scrap)
          and scrap.event is :scrapped
          and not _rest.has(scrap.serial)
          and last_passes.get(scrap.serial) is some(last)
          and scrap.at <= last.at {
        chips.has(scrap.chip)
      }
    }

    disproved = @scraps_of(agreement, serial).filter(scrap => scrap.at <= pass.at)
    chips.extend(disproved.map(scrap => scrap.chip))
  }

  chips
}

fn Ledger.scraps_of(self, agreement: Str, serial: Str) -> List<Record> {
  claim every scrap in result {
    scrap.event is :scrapped and scrap.serial == serial and @holds(agreement, scrap)
  }

  claim every scrap: Record {
    if scrap.event is :scrapped and scrap.serial == serial and @holds(agreement, scrap) {
      result.has(scrap)
    }
  }

  @records.all_with_key(it => it.scrapped_serial, (agreement, serial)).values()
}

// Adds the records that aren't there yet, and returns how many that was. Each of their levels has
// to have a price.
pub fn Ledger.add(edit self, agreement: Str, prices: Prices, records: [Record]) -> Size {
  // It reads only the histories that the records name, so the quotas limit the work of each record.
  claim before Ledger.records_of_chip(_, _, chip) {
    any record in records { record.names_chip(chip) }
  }

  claim before Ledger.unit_history(_, _, serial) {
    any record in records { record.serial == serial }
  }

  added = @keep_new(agreement, records)
  @count_in(agreement, prices, added)
  added.size
}

// Brings the counts and flags up to date with these records' having been added or restored.
fn Ledger.count_in(edit self, agreement: Str, prices: Prices, added: [Record]) {
  for chip in chips_named_in(added) {
    history = @chip_history(agreement, chip)
    @judge_chip(agreement, chip, history)
    @recount(agreement, chip, history, prices)
  }

  for chip in @chips_revived_by(agreement, added) { @revive(agreement, chip) }
  for serial in Set.of(added.map(record => record.serial)) { @judge_unit(agreement, serial) }
}

// Returns those of the records that were new.
fn Ledger.keep_new(edit self, agreement: Str, records: [Record]) -> List<Record> {
  claim every record in result { records.has(record) }

  var added = List<Record>()
  for chip, arrivals in records.group_by(record => record.chip) {
    var known = Set.of(@records_of_chip(agreement, chip))
    for row in @asides.all().under((agreement, chip)) { known.add(row.value().record) }
    for record in arrivals {
      if known.has(record) { continue }
      @records.insert((agreement, chip, known.size), record)
      @edit_account(agreement, record.factory, account => account.records += 1)
      for_histories_naming(agreement, record, id => @reopen(id))
      known.add(record)
      added.push(record)
    }
  }

  added
}

// Works out the history's flag again, and which chips are replacements. No points change. A unit's
// chips have to be judged before it is.
pub fn Ledger.judge(edit self, id: HistoryId) {
  match id.subject {
    :chip => @judge_chip(id.agreement, id.marking, @history(id))
    :unit => @judge_unit(id.agreement, id.marking)
  }
}

fn Ledger.judge_chip(edit self, agreement: Str, chip: Str, history: History) {
  is_flagged = not contradictions.in_chip(chip, history).is_empty()
  @set_flag(HistoryId.of_chip(agreement, chip), is_flagged)
  serial = charges.spare_for(chip, history)
  if @spares.get((agreement, chip)) == serial { return }
  if serial is some(unit) {
    @spares.put((agreement, chip), unit)
  } else {
    @spares.remove((agreement, chip))
  }
}

// Sets the unit's flag, and says which of its spares are replacements. So it has to come after
// `judge_chip` for those chips.
fn Ledger.judge_unit(edit self, agreement: Str, serial: Str) {
  unit = Unit.of(@unit_history(agreement, serial))
  @set_flag(HistoryId.of_unit(agreement, serial), contradictions.in_unit(unit) is not none)

  replacements = units.replacement_chips(unit)
  for record in unit.records {
    if record.event is :replaced(_) and @spares.get((agreement, record.chip)) == serial {
      @reclassify(agreement, record.chip, replacements.has(record.chip))
    }
  }
}

// Whether the chip is counted as a replacement, as `judge_unit` last decided.
pub fn Ledger.is_replacement(self, agreement: Str, chip: Str) -> Bool {
  @spares.has((agreement, chip))
    and @shares.all().under((agreement, chip)).values().any(it => it.counts.replacement_chips > 0)
}

// Counts the chip's license as a replacement or as a new unit. It costs the same either way.
fn Ledger.reclassify(edit self, agreement: Str, chip: Str, is_replacement: Bool) {
  for (_, _, factory) in @shares.all().under((agreement, chip)).keys() {
    share = @shares.get((agreement, chip, factory)) else panic("a share has gone")
    @set_share(agreement, chip, factory, share.counts.reclassified(is_replacement))
  }
}

// Whenever a spare may have become a replacement or stopped being one, `judge_unit` follows. So
// this keeps the stored answer.
fn Ledger.recount(edit self, agreement: Str, chip: Str, history: History, prices: Prices) {
  is_replacement = @is_replacement(agreement, chip)

  // A factory that has programmed a chip has a share in it. Only `count_out` can leave one over.
  for factory, now in counts.by_factory(chip, history, prices, is_replacement) {
    @set_share(agreement, chip, factory, now)
  }
}

// Whatever else its history has, a revived chip is flagged, costs what it did, and isn't a failure.
fn Ledger.revive(edit self, agreement: Str, chip: Str) {
  id = HistoryId.of_chip(agreement, chip)
  @set_flag(id, true)
  @reopen_for(id, :passed_after_write_off)
  for ((_, _, factory), share) in @shares.all().under((agreement, chip)).to_list() {
    @set_share(agreement, chip, factory, Counts {
      ..share.counts,
      failed_chips: 0,
      failed_points: 0,
    })
  }
}

fn Ledger.set_share(edit self, agreement: Str, chip: Str, factory: Str, now: Counts) {
  share = @shares.get((agreement, chip, factory))
    else Share { account: (agreement, factory), counts: Counts {} }
  if share.account != (agreement, factory) { panic("a share is in another factory's account") }
  was = share.counts
  if now == was { return }
  @shares.put((agreement, chip, factory), Share { ..share, counts: now })
  @edit_account(agreement, factory, account => account.counts = account.counts.minus(was).plus(now))
}

fn Ledger.set_flag(edit self, id: HistoryId, is_flagged: Bool) {
  key = id.key()
  if is_flagged == @flags.has(key) { return }
  if is_flagged { @flags.insert(key, id.subject) } else { @flags.remove(key) }
}

fn Ledger.edit_account(edit self, agreement: Str, factory: Str, change: fn(edit Account)) {
  var account = @account(agreement, factory)
  change(edit account)
  @accounts.put((agreement, factory), account)
}
