// Compares the ledger with a slow model, on logs in which a few chips, serial numbers and times
// keep meeting. The model is written from SPEC.md, NOTES.md and README.md, and counts and flags
// with none of the ledger's code.
import random
import ./contradictions { Kind }
import ./counts { Counts }
import ./history { Event, History, Record }
import ./ledger { Ledger }
import ./samples { logged, sample_prices }

const chips: List<Text> = ["A", "B", "C"]
const serials: List<Text> = ["S", "T"]
const factories: List<Text> = ["east", "west"]

fn draw_record(edit rng: random.Rng) -> Record {
  at = rng.below(3)
  event: Event = match rng.below(8) {
    0 | 1 | 2 => :programmed(rng.below(3) + 1)
    3 => :replaced(chips[(at + 1 + rng.below(2)) % 3])
    4 => :failed
    5 => :scrapped
    else => :passed
  }

  logged(u8(rng.below(6)), serials[rng.below(2)], chips[at], event, factories[rng.below(2)])
}

// Uploads the log in a random order, in batches of random sizes, and some records twice.
fn upload_somehow(log: [Record], edit rng: random.Rng) -> Ledger {
  var waiting = log.filter(_ => rng.below(4) == 0), ledger = Ledger()
  waiting.extend(log)
  rng.shuffle(edit waiting)
  while not waiting.is_empty() {
    _ = ledger.add(
      "acme",
      sample_prices,
      waiting.split_off(max(waiting.size - 1 - rng.below(3), 0)),
    )
  }

  ledger
}

fn level_of(record: Record) -> Int {
  if record.event is :programmed(level) { level } else { 0 }
}

fn old_chip_of(record: Record) -> Text {
  if record.event is :replaced(chip) { chip } else { "" }
}

fn losses_of(chip: Str, log: [Record]) -> List<Record> {
  log.filter(it => old_chip_of(it) == chip or (it.chip == chip and it.event is :scrapped))
}

fn came_back(chip: Str, log: [Record]) -> Bool {
  losses_of(chip, log).any(loss => {
    passes = log.filter(it => it.event is :passed and it.at >= loss.at)
    passes.any(it => it.chip == chip or (loss.event is :scrapped and it.serial == loss.serial))
  })
}

fn has_failed(chip: Str, log: [Record]) -> Bool {
  not losses_of(chip, log).is_empty() and not came_back(chip, log)
}

fn expected_kinds(chip: Str, log: [Record]) -> List<Kind> {
  named = log.filter(it => it.chip == chip or old_chip_of(it) == chip)
  programmings = named.filter(it => level_of(it) > 0)
  var kinds = List<Kind>()
  if Set.of(named.map(it => it.serial)).size > 1 { kinds.push(:chip_with_two_serials) }
  if came_back(chip, log) { kinds.push(:passed_after_write_off) }
  if losses_of(chip, log).any(loss => programmings.any(it => it.at > loss.at)) {
    kinds.push(:programmed_after_write_off)
  }

  if programmings.is_empty() and named.any(it => it.event is :passed) {
    kinds.push(:passed_without_programming)
  }

  kinds
}

// Lists the chips that the replacements say the unit has had, and holds each record against that.
fn is_on_two_chips(serial: Str, log: [Record]) -> Bool {
  unit = log.filter(it => it.serial == serial)
  repairs = unit
    .filter(it => it.event is :replaced(_))
    .sorted_by(it => (it.at, it.factory, it.station, it.chip, old_chip_of(it)))
  first = repairs.first() else return Set.of(unit.map(it => it.chip)).size > 1
  var succession: List<Text> = [old_chip_of(first)]
  succession.extend(repairs.map(it => it.chip))
  repairs.map(old_chip_of) != succession[..repairs.size] or unit.any(record => {
    fitted = succession[repairs.count(it => it.at <= record.at)]
    if record.event is :passed { record.chip != fitted } else { not succession.has(record.chip) }
  })
}

// Each step up in level is bought once for each chip, by whoever first needed it.
fn expected_counts(factory: Str, log: [Record]) -> Counts {
  var expected = Counts {}
  for chip in chips {
    programmings = log.filter(record => record.chip == chip and level_of(record) > 0)
    is_failure = has_failed(chip, log)
    for record in programmings.filter(it => it.factory == factory) {
      earlier = programmings.filter(it => {
        (it.at, it.factory[..], level_of(it), it.serial[..])
          < (record.at, record.factory[..], level_of(record), record.serial[..])
      })

      for (level, step_price) in [(1, 10), (2, 5), (3, 10)] {
        if level_of(record) >= level and earlier.all(it => level_of(it) < level) {
          expected.charged_points += step_price
          if is_failure { expected.failed_points += step_price }
        }
      }

      if earlier.is_empty() {
        if is_failure { expected.failed_chips += 1 }
        if log.any(
          it => it.event is :replaced(_) and it.chip == chip and it.serial == record.serial
        ) {
          expected.replacement_chips += 1
        } else {
          expected.new_units += 1
        }
      } else if earlier.all(it => level_of(it) < level_of(record)) {
        expected.upgrades += 1
      } else {
        expected.reprogrammings += 1
      }
    }
  }

  expected
}

fn draw_log(edit rng: random.Rng) -> List<Record> {
  var log = List<Record>()
  for _ in 0..rng.below(14) { log.push_unique(draw_record(edit rng)) }
  log
}

test "however the logs arrive, the counts are the model's" {
  var rng = random.new(1)
  for _ in 0..3_000 {
    log = draw_log(edit rng)
    ledger = upload_somehow(log, edit rng)
    for factory in factories {
      account = ledger.account("acme", factory)
      expect account.counts == expected_counts(factory, log)
      expect account.records == log.count(record => record.factory == factory)
    }
  }
}

fn expect_flags_of(log: [Record], ledger: Ledger) {
  for chip in chips {
    kinds = expected_kinds(chip, log)
    found = contradictions.in_chip(chip, ledger.chip_history("acme", chip))
    expect found.map(it => it.kind) == kinds
    expect ledger.flags.has(("acme", "chip", chip)) == not kinds.is_empty()
  }

  for serial in serials {
    expect ledger.flags.has(("acme", "unit", serial)) == is_on_two_chips(serial, log)
  }
}

test "however the logs arrive, the flags are the model's, and the histories are the same" {
  var rng = random.new(2)
  for _ in 0..3_000 {
    log = draw_log(edit rng)
    (ledger, twin) = (upload_somehow(log, edit rng), upload_somehow(log, edit rng))
    expect_flags_of(log, ledger)
    for chip in chips {
      expect ledger.chip_history("acme", chip).records == twin.chip_history("acme", chip).records
    }

    for serial in serials {
      unit = History.of(log.filter(record => record.serial == serial))
      expect ledger.unit_history("acme", serial).records == unit.records
    }
  }
}

// One unit's life in an honest factory, with up to two repairs. A random log is seldom honest.
fn draw_honest_life(edit rng: random.Rng) -> List<Record> {
  var life = List<Record>(), parts = copy chips
  rng.shuffle(edit parts)
  parts.truncate(1 + rng.below(3))
  for index, chip in parts {
    fitted_at = u8(2 * index + 1)
    life.push(logged(fitted_at - u8(rng.below(2)), "S", chip, :programmed(1)))
    if index > 0 {
      life.push(logged(fitted_at, "S", chip, :replaced(parts[index - 1])))
    }

    for event in [Event.programmed(2), :failed, :passed] {
      if rng.below(2) == 0 {
        life.push(logged(fitted_at + u8(rng.below(2)), "S", chip, event))
      }
    }
  }

  if rng.below(3) == 0 { life.push(logged(7, "S", parts[parts.size - 1], :scrapped)) }
  life
}

test "an honest life isn't flagged, and with a record more or less its flags are the model's" {
  var rng = random.new(3)
  for _ in 0..1_000 {
    var log = draw_honest_life(edit rng)
    expect upload_somehow(log, edit rng).flags.size() == 0

    if rng.below(3) == 0 {
      _ = log.remove(rng.below(log.size))
    } else {
      log.push_unique(draw_record(edit rng))
    }

    expect_flags_of(log, upload_somehow(log, edit rng))
  }
}
