// Compares the ledger with the model, on drawn logs that arrive in any order.
import random
import ./contradictions
import ./draws { draw_busy_bench, draw_honest_life, draw_log, draw_prices, draw_record }
import ./draws { draw_rework, logged_anywhere }
import ./history { Event, History, Record }
import ./history_ids { HistoryId, HistoryKey, Subject }
import ./ledger { Account, Ledger }
import ./model { chips, evidence_of_overuse, evidence_of_refitting, expected_counts }
import ./model { expected_kinds, factories, is_on_two_chips, level_of, repairs_of, serials }
import ./samples { logged, sample_prices }
import ./terms { Prices }
import ./units { Status, Unit }
import ./walks { Step, Walk }

// All that one agreement's factories have logged, with no record twice.
data Customer { agreement: Text, prices: Prices, log: List<Record> }

// The agreements use the same chips, serial numbers and factories, and one's name begins the
// other's.
fn draw_customers(edit rng: random.Rng) -> List<Customer> {
  var customers = List<Customer>()
  for agreement in ["acme", "acme-two"] {
    log = draw_log(edit rng)
    customers.push(Customer { agreement, prices: draw_prices(edit rng), log })
  }

  customers
}

// Uploads the logs in a random order, in batches of random sizes, and some records twice. A level
// gets its price only when a batch first needs it.
fn upload_somehow(customers: [Customer], edit rng: random.Rng) -> Ledger {
  var batches = List<(Size, List<Record>)>()
  for index, customer in customers {
    var waiting = customer.log.filter(_ => rng.below(4) == 0)
    waiting.extend(customer.log)
    rng.shuffle(edit waiting)
    while not waiting.is_empty() {
      batches.push((index, waiting.split_off(max(waiting.size - 1 - rng.below(3), 0))))
    }
  }

  rng.shuffle(edit batches)
  var ledger = Ledger(), levels = List.filled(customers.size, 1)
  for (index, batch) in batches {
    levels[index] = max(levels[index], batch.map(level_of).max() else 0)
    Customer { agreement, prices, .. } = customers[index]
    _ = ledger.add(agreement, copy prices[..levels[index]], batch)
  }

  ledger
}

test "however the logs arrive, the counts are the model's" {
  var rng = random.new(1)
  for _ in 0..3_000 {
    customers = draw_customers(edit rng)
    ledger = upload_somehow(customers, edit rng)
    for Customer { agreement, prices, log } in customers {
      for factory in factories {
        account = ledger.account(agreement, factory)
        expect account.counts == expected_counts(factory, log, prices)
        expect account.records == log.count(record => record.factory == factory)
      }
    }
  }
}

fn expect_flags(ledger: Ledger, agreement: Str, log: [Record]) {
  for chip in chips {
    kinds = expected_kinds(chip, log)
    found = contradictions.in_chip(chip, ledger.chip_history(agreement, chip))
    expect found.map(it => it.kind) == kinds
    for one in found {
      match one.kind {
        :programmed_too_often => expect one.evidence == evidence_of_overuse(chip, log)
        :fitted_after_write_off => expect one.evidence == evidence_of_refitting(chip, log)
        else => {}
      }
    }

    expect ledger.flags.has((agreement, "chip", chip)) == not kinds.is_empty()
  }

  for serial in serials {
    expect ledger.flags.has((agreement, "unit", serial)) == is_on_two_chips(serial, log)
  }
}

test "however the logs arrive, the flags are the model's, and the histories are the same" {
  var rng = random.new(2)
  for _ in 0..3_000 {
    customers = draw_customers(edit rng)
    ledger = upload_somehow(customers, edit rng)
    for customer in customers {
      (agreement, alone) = (customer.agreement, upload_somehow([customer], edit rng))
      expect_flags(ledger, agreement, customer.log)
      for chip in chips {
        expect ledger.chip_history(agreement, chip).records
          == alone.chip_history(agreement, chip).records
      }

      for serial in serials {
        unit = History.of(customer.log.filter(record => record.serial == serial))
        expect ledger.unit_history(agreement, serial).records == unit.records
      }
    }
  }
}

test "an honest life isn't flagged, and with a record more or less its flags are the model's" {
  var rng = random.new(3)
  for _ in 0..1_000 {
    var acme = Customer {
      agreement: "acme",
      prices: sample_prices,
      log: draw_honest_life(edit rng),
    }

    expect upload_somehow([acme], edit rng).flags.size() == 0

    if rng.below(3) == 0 {
      _ = acme.log.remove(rng.below(acme.log.size))
    } else {
      acme.log.push_unique(draw_record(edit rng))
    }

    expect_flags(upload_somehow([acme], edit rng), "acme", acme.log)
  }
}

// This knows what was built, and doesn't ask the model, which could share a mistake with the code.
test "however a unit is repaired, it's one new unit, and each other chip is a replacement" {
  var rng = random.new(4)
  for _ in 0..1_000 {
    var fitted = rng.below(3)
    var used = Set.of([fitted])
    var log: List<Record> = [logged(0, "S", chips[fitted], :programmed(1))]
    for repair in 1..=rng.below(6) {
      (minute, removed) = (u8(2 * repair), chips[fitted])
      fitted = (fitted + 1 + rng.below(2)) % 3
      log.push(logged(minute, "S", chips[fitted], :replaced(removed)))

      // A spare is programmed before it's fitted or after. One that has been used needn't be.
      if not used.has(fitted) or rng.below(2) == 0 {
        log.push(logged(minute - 1 + u8(rng.below(3)), "S", chips[fitted], :programmed(1)))
      }

      used.add(fitted)
    }

    acme = Customer { agreement: "acme", prices: sample_prices, log }
    counts = upload_somehow([acme], edit rng).account("acme", "east").counts
    expect (counts.new_units, counts.replacement_chips) == (1, used.size - 1)
  }
}

test "whether or not an instant's replacements make a line, a unit's counts, flags and chip are the model's" {
  var rng = random.new(5)
  for _ in 0..3_000 {
    log = draw_busy_bench(edit rng)
    ledger = upload_somehow([Customer { agreement: "acme", prices: sample_prices, log }], edit rng)
    expect_flags(ledger, "acme", log)
    for factory in factories {
      expect ledger.account("acme", factory).counts == expected_counts(factory, log, sample_prices)
    }

    if repairs_of("S", log).last() is some(last) {
      expect units.current_chip(Unit.of(ledger.unit_history("acme", "S"))) == last.chip
    }
  }
}

// This too knows what was built.
test "a unit that gets one fresh chip after another is honest, however its scans tie or repeat" {
  var rng = random.new(6)
  for _ in 0..1_000 {
    var parts = List.filled_by(2 + rng.below(5), i => "C{i}"), minute: u8 = 1
    rng.shuffle(edit parts)
    var log = parts.map(chip => logged(0, "S", chip, :programmed(1)))
    for i in 1..parts.size {
      if rng.below(3) == 0 { minute += 1 }
      for _ in 0..=rng.below(2) {
        scan = logged(minute, "S", parts[i], :replaced(parts[i - 1]))
        log.push_unique(logged_anywhere(scan, edit rng))
      }
    }

    last = parts[parts.size - 1]
    (test_result, status) =
      [(Event.passed, Status.passed), (Event.failed, Status.failed)][rng.below(2)]
    log.push(logged(minute, "S", last, test_result))

    ledger = upload_somehow([Customer { agreement: "acme", prices: sample_prices, log }], edit rng)
    unit = Unit.of(ledger.unit_history("acme", "S"))
    expect ledger.flags.size() == 0
    expect units.current_chip(unit) == last and units.status(unit) == status
    counts = ledger.account("acme", "east").counts
    expect (counts.new_units, counts.replacement_chips) == (1, parts.size - 1)
  }
}

// The flagged histories, but for the chips whose only contradiction is that they were fitted again.
fn flags_but_for_refitting(ledger: Ledger) -> List<(HistoryKey, Subject)> {
  ledger.flags.all().to_list().filter(((key, subject)) => {
    ledger.current_version(HistoryId.of_flag(key, subject)).kinds != [:fitted_after_write_off]
  })
}

test "scanning a replacement again before the next changes no chip, status, count or other flag" {
  var rng = random.new(7)
  for _ in 0..2_000 {
    log = if rng.below(2) == 0 { draw_honest_life(edit rng) } else { draw_busy_bench(edit rng) }
    at = Moment.epoch() + 30s + 1m * rng.below(8)
    repair = repairs_of("S", log).last_where(it => it.at < at) else continue
    acme = Customer { agreement: "acme", prices: sample_prices, log }
    once = upload_somehow([acme], edit rng)
    repeat = logged_anywhere(Record { ..repair, at }, edit rng)
    twice = upload_somehow([Customer { ..acme, log: log + [repeat] }], edit rng)
    expect flags_but_for_refitting(twice) == flags_but_for_refitting(once)
    expect_flags(twice, "acme", Set.of(log + [repeat]).keys())
    for factory in factories {
      expect twice.account("acme", factory).counts == once.account("acme", factory).counts
    }

    (before, after) =
      (Unit.of(once.unit_history("acme", "S")), Unit.of(twice.unit_history("acme", "S")))
    expect units.current_chip(after) == units.current_chip(before)
    expect units.status(after) == units.status(before)
  }
}

// This asks neither the model nor the rule. Any chip may be dead, and any may come back at once.
// One that's flagged only for coming back is held to the same count.
test "a unit with a programmed chip and no contradiction is exactly one new unit" {
  var rng = random.new(8), honest_units = 0
  for _ in 0..3_000 {
    var fitted = rng.below(5), minute: u8 = 1
    var log = List<Record>(), used = Set.of([fitted])
    for _ in 0..rng.below(6) {
      removed = fitted
      fitted = (fitted + 1 + rng.below(4)) % 5
      minute += u8(rng.below(2))
      log.push_unique(
        logged_anywhere(logged(minute, "S", "C{fitted}", :replaced("C{removed}")), edit rng)
      )
      used.add(fitted)
    }

    alive = used.keys().filter(_ => rng.below(2) == 0)
    for chip in alive {
      log.push(logged_anywhere(logged(u8(rng.below(3)), "S", "C{chip}", :programmed(1)), edit rng))
    }

    ledger = upload_somehow([Customer { agreement: "acme", prices: sample_prices, log }], edit rng)
    if alive.is_empty() or not flags_but_for_refitting(ledger).is_empty() { continue }
    counts = ledger.account("acme", "east").counts.plus(ledger.account("acme", "west").counts)
    expect (counts.new_units, counts.replacement_chips) == (1, alive.size - 1)
    honest_units += 1
  }

  expect honest_units > 1_000
}

// Each step uploads some of a log, sets some of it aside or restores some, under either agreement.
test "whatever is set aside or restored, the counts and flags are the model's for the rest" {
  set_time_limit(120s)
  var rng = random.new(9)
  for _ in 0..1_000 {
    var customers = draw_customers(edit rng), ledger = Ledger()
    customers[0].log.extend(draw_busy_bench(edit rng))
    var walks = customers.map(it => Walk { agreement: it.agreement, prices: it.prices })
    for turn in 1..=16 {
      at = rng.below(2)
      records = customers[at].log.filter(_ => rng.below(if turn <= 4 { 2 } else { 5 }) == 0)
      steps = [Step.upload, :restore, :set_aside, :set_aside]
      walks[at].step(edit ledger, if turn <= 4 { :upload } else { steps[rng.below(4)] }, records)

      for walk in walks {
        rest = walk.counted()
        expect_flags(ledger, walk.agreement, rest)
        for factory in factories {
          expect ledger.account(walk.agreement, factory) == Account {
            counts: expected_counts(factory, rest, walk.prices),
            records: walk.stored.count(record => record.factory == factory),
            records_set_aside: walk.aside.count(record => record.factory == factory),
          }
        }
      }
    }
  }
}

test "however often a chip is programmed, its flags are the model's, as records go and come back" {
  var rng = random.new(10), overused = 0
  for _ in 0..500 {
    log = draw_rework(edit rng)
    var ledger =
      upload_somehow([Customer { agreement: "acme", prices: sample_prices, log }], edit rng)
    expect_flags(ledger, "acme", log)

    aside = log.filter(_ => rng.below(8) == 0)
    ledger.set_aside("acme", sample_prices, aside, 1)
    expect_flags(ledger, "acme", log.filter(record => not aside.has(record)))

    ledger.restore("acme", sample_prices, aside)
    expect_flags(ledger, "acme", log)
    for factory in factories {
      expect ledger.account("acme", factory).counts == expected_counts(factory, log, sample_prices)
    }

    if expected_kinds("A", log).has(:programmed_too_often) { overused += 1 }
  }

  expect 100 < overused < 400
}

// This knows which chip is in the unit, and doesn't ask the model.
test "a factory is never credited for the chip that's in a unit, unless that chip is flagged" {
  var rng = random.new(11), credited_units = 0
  for _ in 0..1_000 {
    var fitted = rng.below(3), log = List<Record>()
    for minute in 1..=1 + rng.below(5) {
      removed = chips[fitted]
      fitted = (fitted + 1 + rng.below(2)) % 3
      log.push(
        logged_anywhere(logged(u8(minute), "S", chips[fitted], :replaced(removed)), edit rng)
      )
    }

    // No other chip costs anything, so any credit is for this one.
    log.push(logged(0, "S", chips[fitted], :programmed(1)))
    if rng.below(2) == 0 {
      log.push(logged(u8(rng.below(8)), "S", chips[fitted], [Event.failed, :passed][rng.below(2)]))
    }

    ledger = upload_somehow([Customer { agreement: "acme", prices: sample_prices, log }], edit rng)
    if ledger.account("acme", "east").counts.failed_points == 0 { continue }
    expect ledger.flags.has(("acme", "chip", chips[fitted]))
    credited_units += 1
  }

  expect credited_units > 100
}
