// Compares the ledger with a slow model, on logs in which a few chips, serial numbers and times
// keep meeting. The model is written from SPEC.md, NOTES.md and README.md, and counts and flags
// with none of the ledger's code.
import random
import ./contradictions { Kind }
import ./counts { Counts }
import ./history { Event, History, Record }
import ./ledger { Account, Ledger, Subject }
import ./samples { logged, sample_prices }
import ./terms { Price, Prices }
import ./units { Status, Unit }

pub const chips: List<Text> = ["A", "B", "C"]
pub const serials: List<Text> = ["S", "T"]
pub const factories: List<Text> = ["east", "west"]
const stations: List<Text> = ["one", "two"]

// All that one agreement's factories have logged, with no record twice.
data Customer { agreement: Text, prices: Prices, log: List<Record> }

// Some clocks are a day behind, so two records can be just under, at or over 24 hours apart.
pub fn draw_record(edit rng: random.Rng) -> Record {
  at = rng.below(3)
  event: Event = match rng.below(8) {
    0 | 1 | 2 => :programmed(rng.below(3) + 1)
    3 => :replaced(chips[(at + 1 + rng.below(2)) % 3])
    4 => :failed
    5 => :scrapped
    else => :passed
  }

  record =
    logged(u8(rng.below(6)), serials[rng.below(2)], chips[at], event, factories[rng.below(2)])
  clock_error = if rng.below(6) == 0 { 24h } else { 0s }
  Record { ..record, at: record.at - clock_error, station: stations[rng.below(2)] }
}

// Two levels often have the same price.
pub fn draw_prices(edit rng: random.Rng) -> Prices {
  var prices = List<Price>()
  for _ in 0..3 {
    prices.push((prices.last() else 1) + rng.below(3) * rng.below(20))
  }

  prices
}

// The agreements use the same chips, serial numbers and factories, and one's name begins the
// other's.
fn draw_customers(edit rng: random.Rng) -> List<Customer> {
  var customers = List<Customer>()
  for agreement in ["acme", "acme-two"] {
    var log = List<Record>()
    for _ in 0..rng.below(14) { log.push_unique(draw_record(edit rng)) }
    customers.push(Customer { agreement, prices: draw_prices(edit rng), log })
  }

  customers
}

// Uploads the logs in a random order, in batches of random sizes, and some records twice. A level
// gets its price only when a batch first needs it.
fn upload_somehow(customers: [Customer], edit rng: random.Rng) -> Ledger {
  var batches = List<(Size, List<Record>)>()
  for index, customer in customers {
    var waiting = customer.log.filter(_ => rng.below(4) == 0)
    waiting.extend(customer.log)
    rng.shuffle(edit waiting)
    while not waiting.is_empty() {
      batches.push((index, waiting.split_off(max(waiting.size - 1 - rng.below(3), 0))))
    }
  }

  rng.shuffle(edit batches)
  var ledger = Ledger(), levels = List.filled(customers.size, 1)
  for (index, batch) in batches {
    levels[index] = max(levels[index], batch.map(level_of).max() else 0)
    Customer { agreement, prices, .. } = customers[index]
    _ = ledger.add(agreement, copy prices[..levels[index]], batch)
  }

  ledger
}

pub fn level_of(record: Record) -> Int {
  if record.event is :programmed(level) { level } else { 0 }
}

fn old_chip_of(record: Record) -> Text {
  if record.event is :replaced(chip) { chip } else { "" }
}

fn losses_of(chip: Str, log: [Record]) -> List<Record> {
  log.filter(it => old_chip_of(it) == chip or (it.chip == chip and it.event is :scrapped))
}

fn came_back(chip: Str, log: [Record]) -> Bool {
  losses_of(chip, log).any(loss => {
    passes = log.filter(it => it.event is :passed and it.at >= loss.at)
    passes.any(it => it.chip == chip or (loss.event is :scrapped and it.serial == loss.serial))
  })
}

fn has_failed(chip: Str, log: [Record]) -> Bool {
  not losses_of(chip, log).is_empty() and not came_back(chip, log)
}

pub fn expected_kinds(chip: Str, log: [Record]) -> List<Kind> {
  named = log.filter(it => it.chip == chip or old_chip_of(it) == chip)
  programmings = named.filter(it => level_of(it) > 0)
  var kinds = List<Kind>()
  if Set.of(named.map(it => it.serial)).size > 1 { kinds.push(:chip_with_two_serials) }
  if came_back(chip, log) { kinds.push(:passed_after_write_off) }
  if losses_of(chip, log).any(loss => programmings.any(it => it.at > loss.at)) {
    kinds.push(:programmed_after_write_off)
  }

  if programmings.is_empty() and named.any(it => it.event is :passed) {
    kinds.push(:passed_without_programming)
  }

  if not programmings.is_empty()
      and named.any(
        pass => pass.event is :passed and programmings.all(it => pass.at + 24h < it.at)
      ) {
    kinds.push(:passed_before_programming)
  }

  if programmings.size > 10 { kinds.push(:programmed_too_often) }
  if has_failed(chip, log) and not late_fittings(chip, log).is_empty() {
    kinds.push(:fitted_after_write_off)
  }

  kinds
}

// The replacements that fit the chip, and are later than all of its write-offs.
fn late_fittings(chip: Str, log: [Record]) -> List<Record> {
  losses = losses_of(chip, log)
  log.filter(
    it => it.chip == chip and it.event is :replaced(_) and losses.all(loss => loss.at < it.at)
  )
}

// The chip's last write-off, and the first of its late fittings. At one instant, a history has the
// replacements before the scraps.
fn evidence_of_refitting(chip: Str, log: [Record]) -> List<Record> {
  [losses, fittings] = [losses_of(chip, log), late_fittings(chip, log)].map(records => {
    records.sorted_by(it => {
      (it.at, it.event is :scrapped, it.factory, it.station, it.serial, it.chip, old_chip_of(it))
    })
  }) else panic("there are two")

  [losses[losses.size - 1], fittings[0]]
}

// The chip's first programming and its eleventh.
fn evidence_of_overuse(chip: Str, log: [Record]) -> List<Record> {
  programmings = log
    .filter(it => it.chip == chip and level_of(it) > 0)
    .sorted_by(it => (it.at, it.factory, level_of(it), it.station, it.serial))
  [programmings[0], programmings[10]]
}

// Starts from each of one instant's replacements in turn, and sees if it can take every step.
fn in_line_if_possible(repairs: [Record]) -> List<Record> {
  steps = Set.of(repairs.map(it => (old_chip_of(it), it.chip)))
  for start in repairs {
    var line: List<Text> = [old_chip_of(start)]
    while repairs.first_where(it => old_chip_of(it) == line.last() and not line.has(it.chip))
        is some(next) {
      line.push(next.chip)
    }

    if line.size == steps.size + 1 {
      return line.flat_map(chip => repairs.filter(it => it.chip == chip))
    }
  }

  copy repairs
}

// Of the scans of one replacement, only the first is here.
fn repairs_of(serial: Str, log: [Record]) -> List<Record> {
  repairs = log
    .filter(it => it.serial == serial and it.event is :replaced(_))
    .sorted_by(it => (it.at, it.factory, it.station, it.chip, old_chip_of(it)))
  in_order = repairs.chunks_by(it => it.at).flat_map(instant => in_line_if_possible(instant))
  in_order.chunks_by(it => (old_chip_of(it), it.chip[..])).map(scans => scans[0])
}

// Lists the chips that the replacements say the unit has had, and holds each record against that.
pub fn is_on_two_chips(serial: Str, log: [Record]) -> Bool {
  unit = log.filter(it => it.serial == serial)
  repairs = repairs_of(serial, log)
  first = repairs.first() else return Set.of(unit.map(it => it.chip)).size > 1
  var succession: List<Text> = [old_chip_of(first)]
  succession.extend(repairs.map(it => it.chip))
  repairs.map(old_chip_of) != succession[..repairs.size] or unit.any(record => {
    fitted = succession[repairs.count(it => it.at <= record.at)]
    if record.event is :passed { record.chip != fitted } else { not succession.has(record.chip) }
  })
}

pub fn histories() -> List<(Subject, Text)> {
  chips.map(chip => (Subject.chip, copy chip)) + serials.map(serial => (Subject.unit, copy serial))
}

pub fn naming(subject: Subject, id: Str, log: [Record]) -> List<Record> {
  log.filter(it => if subject is :unit {
    it.serial == id
  } else {
    it.chip == id or old_chip_of(it) == id
  })
}

pub fn kinds_of(subject: Subject, id: Str, log: [Record]) -> List<Kind> {
  if subject is :chip { return expected_kinds(id, log) }
  if is_on_two_chips(id, log) { [:serial_on_two_chips] } else { [] }
}

// What a version follows: where each record that names the history stands, and its
// kinds of contradiction.
pub data Facts { stored: Set<Record>, aside: Set<Record>, kinds: List<Kind> }

pub fn facts_of(subject: Subject, id: Str, stored: [Record], aside: [Record]) -> Facts {
  rest = stored.filter(record => not aside.has(record))
  Facts {
    stored: Set.of(naming(subject, id, stored)),
    aside: Set.of(naming(subject, id, aside)),
    kinds: kinds_of(subject, id, rest),
  }
}

// The first that the unit's replacements say of the chip is that it went in, and by then one that
// was programmed for the unit has come out.
fn came_as_spare(chip: Str, serial: Str, log: [Record]) -> Bool {
  repairs = repairs_of(serial, log)
  at = repairs.find_where(it => it.chip == chip or old_chip_of(it) == chip) else return false
  repairs[at].chip == chip and repairs[..at + 1].any(repair => {
    log.any(it => it.serial == serial and it.chip == old_chip_of(repair) and level_of(it) > 0)
  })
}

// Each step up in level is bought once for each chip, by whoever first needed it.
pub fn expected_counts(factory: Str, log: [Record], prices: Prices) -> Counts {
  var expected = Counts {}
  for chip in chips {
    programmings = log.filter(record => record.chip == chip and level_of(record) > 0)
    is_failure = has_failed(chip, log)
    for record in programmings.filter(it => it.factory == factory) {
      earlier = programmings.filter(it => {
        (it.at, it.factory[..], level_of(it), it.station[..], it.serial[..])
          < (record.at, record.factory[..], level_of(record), record.station[..], record.serial[..])
      })

      for level in 1..=prices.size {
        step_price = prices[level - 1] - (prices.get(level - 2) else 0)
        if level_of(record) >= level and earlier.all(it => level_of(it) < level) {
          expected.charged_points += step_price
          if is_failure { expected.failed_points += step_price }
        }
      }

      if earlier.is_empty() {
        if is_failure { expected.failed_chips += 1 }
        if came_as_spare(chip, record.serial, log) {
          expected.replacement_chips += 1
        } else {
          expected.new_units += 1
        }
      } else if earlier.all(it => level_of(it) < level_of(record)) {
        expected.upgrades += 1
      } else {
        expected.reprogrammings += 1
      }
    }
  }

  expected
}

// The chips that came back, in order, each with what the factory is charged for it, if anything.
pub fn expected_lost_credits(factory: Str, log: [Record], prices: Prices) -> List<(Text, Int)> {
  chips.filter(chip => came_back(chip, log)).filter_map(chip => {
    points = expected_counts(factory, log.filter(it => it.chip == chip), prices).charged_points
    if points > 0 { (copy chip, Int(points)) } else { none }
  })
}

test "however the logs arrive, the counts are the model's" {
  var rng = random.new(1)
  for _ in 0..3_000 {
    customers = draw_customers(edit rng)
    ledger = upload_somehow(customers, edit rng)
    for Customer { agreement, prices, log } in customers {
      for factory in factories {
        account = ledger.account(agreement, factory)
        expect account.counts == expected_counts(factory, log, prices)
        expect account.records == log.count(record => record.factory == factory)
      }
    }
  }
}

fn expect_flags(ledger: Ledger, agreement: Str, log: [Record]) {
  for chip in chips {
    kinds = expected_kinds(chip, log)
    found = contradictions.in_chip(chip, ledger.chip_history(agreement, chip))
    expect found.map(it => it.kind) == kinds
    for one in found {
      match one.kind {
        :programmed_too_often => expect one.evidence == evidence_of_overuse(chip, log)
        :fitted_after_write_off => expect one.evidence == evidence_of_refitting(chip, log)
        else => {}
      }
    }

    expect ledger.flags.has((agreement, "chip", chip)) == not kinds.is_empty()
  }

  for serial in serials {
    expect ledger.flags.has((agreement, "unit", serial)) == is_on_two_chips(serial, log)
  }
}

test "however the logs arrive, the flags are the model's, and the histories are the same" {
  var rng = random.new(2)
  for _ in 0..3_000 {
    customers = draw_customers(edit rng)
    ledger = upload_somehow(customers, edit rng)
    for customer in customers {
      (agreement, alone) = (customer.agreement, upload_somehow([customer], edit rng))
      expect_flags(ledger, agreement, customer.log)
      for chip in chips {
        expect ledger.chip_history(agreement, chip).records
          == alone.chip_history(agreement, chip).records
      }

      for serial in serials {
        unit = History.of(customer.log.filter(record => record.serial == serial))
        expect ledger.unit_history(agreement, serial).records == unit.records
      }
    }
  }
}

// One unit's life in an honest factory, with up to two repairs. A random log is seldom honest.
fn draw_honest_life(edit rng: random.Rng) -> List<Record> {
  var life = List<Record>(), parts = copy chips
  rng.shuffle(edit parts)
  parts.truncate(1 + rng.below(3))
  for index, chip in parts {
    fitted_at = u8(2 * index + 1)
    life.push(logged(fitted_at - u8(rng.below(2)), "S", chip, :programmed(1)))
    if index > 0 {
      life.push(logged(fitted_at, "S", chip, :replaced(parts[index - 1])))
    }

    for event in [Event.programmed(2), :failed, :passed] {
      if rng.below(2) == 0 {
        life.push(logged(fitted_at + u8(rng.below(2)), "S", chip, event))
      }
    }
  }

  if rng.below(3) == 0 { life.push(logged(7, "S", parts[parts.size - 1], :scrapped)) }
  life
}

test "an honest life isn't flagged, and with a record more or less its flags are the model's" {
  var rng = random.new(3)
  for _ in 0..1_000 {
    var acme = Customer {
      agreement: "acme",
      prices: sample_prices,
      log: draw_honest_life(edit rng),
    }

    expect upload_somehow([acme], edit rng).flags.size() == 0

    if rng.below(3) == 0 {
      _ = acme.log.remove(rng.below(acme.log.size))
    } else {
      acme.log.push_unique(draw_record(edit rng))
    }

    expect_flags(upload_somehow([acme], edit rng), "acme", acme.log)
  }
}

// This knows what was built, and doesn't ask the model, which could share a mistake with the code.
test "however a unit is repaired, it's one new unit, and each other chip is a replacement" {
  var rng = random.new(4)
  for _ in 0..1_000 {
    var fitted = rng.below(3)
    var used = Set.of([fitted])
    var log: List<Record> = [logged(0, "S", chips[fitted], :programmed(1))]
    for repair in 1..=rng.below(6) {
      (minute, removed) = (u8(2 * repair), chips[fitted])
      fitted = (fitted + 1 + rng.below(2)) % 3
      log.push(logged(minute, "S", chips[fitted], :replaced(removed)))

      // A spare is programmed before it's fitted or after. One that has been used needn't be.
      if not used.has(fitted) or rng.below(2) == 0 {
        log.push(logged(minute - 1 + u8(rng.below(3)), "S", chips[fitted], :programmed(1)))
      }

      used.add(fitted)
    }

    acme = Customer { agreement: "acme", prices: sample_prices, log }
    counts = upload_somehow([acme], edit rng).account("acme", "east").counts
    expect (counts.new_units, counts.replacement_chips) == (1, used.size - 1)
  }
}

// One unit's log, in which most replacements share their time with another.
fn draw_busy_bench(edit rng: random.Rng) -> List<Record> {
  var log = List<Record>()
  for _ in 0..rng.below(8) {
    (record, at) = (draw_record(edit rng), rng.below(3))
    repair =
      logged(u8(2 + rng.below(2)), "S", chips[at], :replaced(chips[(at + 1 + rng.below(2)) % 3]))
    log.push_unique(
      if rng.below(2) == 0 {
        Record { ..record, serial: "S" }
      } else {
        Record { ..repair, factory: record.factory, station: record.station }
      }
    )
  }

  log
}

test "whether or not an instant's replacements make a line, a unit's counts, flags and chip are the model's" {
  var rng = random.new(5)
  for _ in 0..3_000 {
    log = draw_busy_bench(edit rng)
    ledger = upload_somehow([Customer { agreement: "acme", prices: sample_prices, log }], edit rng)
    expect_flags(ledger, "acme", log)
    for factory in factories {
      expect ledger.account("acme", factory).counts == expected_counts(factory, log, sample_prices)
    }

    if repairs_of("S", log).last() is some(last) {
      expect units.current_chip(Unit.of(ledger.unit_history("acme", "S"))) == last.chip
    }
  }
}

fn logged_anywhere(record: Record, edit rng: random.Rng) -> Record {
  Record { ..record, factory: factories[rng.below(2)], station: stations[rng.below(2)] }
}

// This too knows what was built.
test "a unit that gets one fresh chip after another is honest, however its scans tie or repeat" {
  var rng = random.new(6)
  for _ in 0..1_000 {
    var parts = List.filled_by(2 + rng.below(5), i => "C{i}"), minute: u8 = 1
    rng.shuffle(edit parts)
    var log = parts.map(chip => logged(0, "S", chip, :programmed(1)))
    for i in 1..parts.size {
      if rng.below(3) == 0 { minute += 1 }
      for _ in 0..=rng.below(2) {
        scan = logged(minute, "S", parts[i], :replaced(parts[i - 1]))
        log.push_unique(logged_anywhere(scan, edit rng))
      }
    }

    last = parts[parts.size - 1]
    (test_result, status) =
      [(Event.passed, Status.passed), (Event.failed, Status.failed)][rng.below(2)]
    log.push(logged(minute, "S", last, test_result))

    ledger = upload_somehow([Customer { agreement: "acme", prices: sample_prices, log }], edit rng)
    unit = Unit.of(ledger.unit_history("acme", "S"))
    expect ledger.flags.size() == 0
    expect units.current_chip(unit) == last and units.status(unit) == status
    counts = ledger.account("acme", "east").counts
    expect (counts.new_units, counts.replacement_chips) == (1, parts.size - 1)
  }
}

// The flagged histories, but for the chips whose only contradiction is that they were fitted again.
fn flags_but_for_refitting(ledger: Ledger) -> List<(Text, Text, Text)> {
  ledger.flags.all().keys().filter(((agreement, subject, id)) => {
    subject == "unit"
      or ledger.current_version(agreement, :chip, id).kinds != [:fitted_after_write_off]
  })
}

test "scanning a replacement again before the next changes no chip, status, count or other flag" {
  var rng = random.new(7)
  for _ in 0..2_000 {
    log = if rng.below(2) == 0 { draw_honest_life(edit rng) } else { draw_busy_bench(edit rng) }
    at = Moment.epoch() + 30s + 1m * rng.below(8)
    repair = repairs_of("S", log).last_where(it => it.at < at) else continue
    acme = Customer { agreement: "acme", prices: sample_prices, log }
    once = upload_somehow([acme], edit rng)
    repeat = logged_anywhere(Record { ..repair, at }, edit rng)
    twice = upload_somehow([Customer { ..acme, log: log + [repeat] }], edit rng)
    expect flags_but_for_refitting(twice) == flags_but_for_refitting(once)
    expect_flags(twice, "acme", Set.of(log + [repeat]).keys())
    for factory in factories {
      expect twice.account("acme", factory).counts == once.account("acme", factory).counts
    }

    (before, after) =
      (Unit.of(once.unit_history("acme", "S")), Unit.of(twice.unit_history("acme", "S")))
    expect units.current_chip(after) == units.current_chip(before)
    expect units.status(after) == units.status(before)
  }
}

// This asks neither the model nor the rule. Any chip may be dead, and any may come back at once.
// One that's flagged only for coming back is held to the same count.
test "a unit with a programmed chip and no contradiction is exactly one new unit" {
  var rng = random.new(8), honest_units = 0
  for _ in 0..3_000 {
    var fitted = rng.below(5), minute: u8 = 1
    var log = List<Record>(), used = Set.of([fitted])
    for _ in 0..rng.below(6) {
      removed = fitted
      fitted = (fitted + 1 + rng.below(4)) % 5
      minute += u8(rng.below(2))
      log.push_unique(
        logged_anywhere(logged(minute, "S", "C{fitted}", :replaced("C{removed}")), edit rng)
      )
      used.add(fitted)
    }

    alive = used.keys().filter(_ => rng.below(2) == 0)
    for chip in alive {
      log.push(logged_anywhere(logged(u8(rng.below(3)), "S", "C{chip}", :programmed(1)), edit rng))
    }

    ledger = upload_somehow([Customer { agreement: "acme", prices: sample_prices, log }], edit rng)
    if alive.is_empty() or not flags_but_for_refitting(ledger).is_empty() { continue }
    counts = ledger.account("acme", "east").counts.plus(ledger.account("acme", "west").counts)
    expect (counts.new_units, counts.replacement_chips) == (1, alive.size - 1)
    honest_units += 1
  }

  expect honest_units > 1_000
}

// Each step uploads some of a log, sets some of it aside or restores some, under either agreement.
test "whatever is set aside or restored, the counts and flags are the model's for the rest" {
  set_time_limit(120s)
  var rng = random.new(9)
  for _ in 0..1_000 {
    var customers = draw_customers(edit rng), ledger = Ledger()
    customers[0].log.extend(draw_busy_bench(edit rng))
    var stored = List.filled(2, Set<Record>()), aside = List.filled(2, Set<Record>())
    for ruling in 1..=16 {
      at = rng.below(2)
      Customer { agreement, prices, log } = customers[at]
      some_records = log.filter(_ => rng.below(if ruling <= 4 { 2 } else { 5 }) == 0)
      match if ruling <= 4 { 0 } else { rng.below(4) } {
        0 => {
          known = stored[at].size
          stored[at].extend(some_records)
          expect ledger.add(agreement, prices, some_records) == stored[at].size - known
        }
        1 => {
          ledger.restore(agreement, prices, some_records)
          aside[at].retain(record => not some_records.has(record))
        }
        else => {
          ledger.set_aside(agreement, prices, some_records, ruling)
          aside[at].extend(some_records.filter(record => stored[at].has(record)))
        }
      }

      for index, customer in customers {
        rest = stored[index].difference(aside[index]).keys()
        expect_flags(ledger, customer.agreement, rest)
        for factory in factories {
          expect ledger.account(customer.agreement, factory) == Account {
            counts: expected_counts(factory, rest, customer.prices),
            records: stored[index].count(record => record.factory == factory),
            records_set_aside: aside[index].count(record => record.factory == factory),
          }
        }
      }
    }
  }
}

// Chip A is programmed about ten times, often at one instant, among a few other records.
pub fn draw_rework(edit rng: random.Rng) -> List<Record> {
  var log = List<Record>()
  serial_count = 1 + rng.below(2)
  for _ in 0..9 + rng.below(6) {
    (serial, level) = (serials[rng.below(serial_count)], 1 + rng.below(3))
    log.push_unique(
      logged_anywhere(logged(u8(rng.below(6)), serial, "A", :programmed(level)), edit rng)
    )
  }

  for _ in 0..rng.below(4) { log.push_unique(draw_record(edit rng)) }
  log
}

test "however often a chip is programmed, its flags are the model's, as records go and come back" {
  var rng = random.new(10), overused = 0
  for _ in 0..500 {
    log = draw_rework(edit rng)
    var ledger =
      upload_somehow([Customer { agreement: "acme", prices: sample_prices, log }], edit rng)
    expect_flags(ledger, "acme", log)

    aside = log.filter(_ => rng.below(8) == 0)
    ledger.set_aside("acme", sample_prices, aside, 1)
    expect_flags(ledger, "acme", log.filter(record => not aside.has(record)))

    ledger.restore("acme", sample_prices, aside)
    expect_flags(ledger, "acme", log)
    for factory in factories {
      expect ledger.account("acme", factory).counts == expected_counts(factory, log, sample_prices)
    }

    if expected_kinds("A", log).has(:programmed_too_often) { overused += 1 }
  }

  expect 100 < overused < 400
}

// This knows which chip is in the unit, and doesn't ask the model.
test "a factory is never credited for the chip that's in a unit, unless that chip is flagged" {
  var rng = random.new(11), credited_units = 0
  for _ in 0..1_000 {
    var fitted = rng.below(3), log = List<Record>()
    for minute in 1..=1 + rng.below(5) {
      removed = chips[fitted]
      fitted = (fitted + 1 + rng.below(2)) % 3
      log.push(
        logged_anywhere(logged(u8(minute), "S", chips[fitted], :replaced(removed)), edit rng)
      )
    }

    // No other chip costs anything, so any credit is for this one.
    log.push(logged(0, "S", chips[fitted], :programmed(1)))
    if rng.below(2) == 0 {
      log.push(logged(u8(rng.below(8)), "S", chips[fitted], [Event.failed, :passed][rng.below(2)]))
    }

    ledger = upload_somehow([Customer { agreement: "acme", prices: sample_prices, log }], edit rng)
    if ledger.account("acme", "east").counts.failed_points == 0 { continue }
    expect ledger.flags.has(("acme", "chip", chips[fitted]))
    credited_units += 1
  }

  expect credited_units > 100
}
