// Compares the ledger with a slow model, on logs in which a few chips, serial numbers and times
// keep meeting. The model is written from SPEC.md and NOTES.md, and counts with none of the
// ledger's code.
import random
import ./contradictions
import ./counts { Counts }
import ./history { Event, History, Record }
import ./ledger { Ledger }
import ./samples { logged, sample_prices }

const chips: List<Text> = ["A", "B", "C"]
const serials: List<Text> = ["S", "T"]
const factories: List<Text> = ["east", "west"]

fn draw_record(edit rng: random.Rng) -> Record {
  at = rng.below(3)
  event: Event = match rng.below(8) {
    0 | 1 | 2 => :programmed(rng.below(3) + 1)
    3 => :replaced(chips[(at + 1 + rng.below(2)) % 3])
    4 => :failed
    5 => :scrapped
    else => :passed
  }

  logged(u8(rng.below(6)), serials[rng.below(2)], chips[at], event, factories[rng.below(2)])
}

// Uploads the log in a random order, in batches of random sizes, and some records twice.
fn upload_somehow(log: [Record], edit rng: random.Rng) -> Ledger {
  var waiting = log.filter(_ => rng.below(4) == 0), ledger = Ledger()
  waiting.extend(log)
  rng.shuffle(edit waiting)
  while not waiting.is_empty() {
    _ = ledger.add(
      "acme",
      sample_prices,
      waiting.split_off(max(waiting.size - 1 - rng.below(3), 0)),
    )
  }

  ledger
}

fn level_of(record: Record) -> Int {
  if record.event is :programmed(level) { level } else { 0 }
}

fn has_failed(chip: Str, log: [Record]) -> Bool {
  scraps = log.filter(record => record.chip == chip and record.event is :scrapped)
  removals = log.filter(record => record.event == :replaced(chip))
  came_back = log.any(
    pass => pass.event is :passed
      and (scraps.any(
        scrap => pass.at >= scrap.at and (pass.chip == chip or pass.serial == scrap.serial)
      ) or removals.any(removal => pass.at >= removal.at and pass.chip == chip))
  )
  scraps.size + removals.size > 0 and not came_back
}

// Each step up in level is bought once for each chip, by whoever first needed it.
fn expected_counts(factory: Str, log: [Record]) -> Counts {
  var expected = Counts {}
  for chip in chips {
    programmings = log.filter(record => record.chip == chip and level_of(record) > 0)
    is_failure = has_failed(chip, log)
    for record in programmings.filter(it => it.factory == factory) {
      earlier = programmings.filter(it => {
        (it.at, it.factory[..], level_of(it), it.serial[..])
          < (record.at, record.factory[..], level_of(record), record.serial[..])
      })

      for (level, step_price) in [(1, 10), (2, 5), (3, 10)] {
        if level_of(record) >= level and earlier.all(it => level_of(it) < level) {
          expected.charged_points += step_price
          if is_failure { expected.failed_points += step_price }
        }
      }

      if earlier.is_empty() {
        if is_failure { expected.failed_chips += 1 }
        if log.any(
          it => it.event is :replaced(_) and it.chip == chip and it.serial == record.serial
        ) {
          expected.replacement_chips += 1
        } else {
          expected.new_units += 1
        }
      } else if earlier.all(it => level_of(it) < level_of(record)) {
        expected.upgrades += 1
      } else {
        expected.reprogrammings += 1
      }
    }
  }

  expected
}

fn draw_log(edit rng: random.Rng) -> List<Record> {
  var log = List<Record>()
  for _ in 0..rng.below(14) { log.push_unique(draw_record(edit rng)) }
  log
}

test "however the logs arrive, the counts are the model's" {
  var rng = random.new(1)
  for _ in 0..3_000 {
    log = draw_log(edit rng)
    ledger = upload_somehow(log, edit rng)
    for factory in factories {
      account = ledger.account("acme", factory)
      expect account.counts == expected_counts(factory, log)
      expect account.records == log.count(record => record.factory == factory)
    }
  }
}

// This checks the ledger's upkeep of its flags. contradictions.tests checks what deserves one.
test "however the logs arrive, the flags are those of the whole log, and the histories are the same" {
  var rng = random.new(2)
  for _ in 0..3_000 {
    log = draw_log(edit rng)
    (ledger, twin) = (upload_somehow(log, edit rng), upload_somehow(log, edit rng))
    for chip in chips {
      is_contradictory = not contradictions.in_chip(chip, History.of(log)).is_empty()
      expect ledger.flags.has(("acme", "chip", chip)) == is_contradictory
      expect ledger.chip_history("acme", chip).records == twin.chip_history("acme", chip).records
    }

    for serial in serials {
      unit = History.of(log.filter(record => record.serial == serial))
      expect ledger.flags.has(("acme", "unit", serial))
        == (contradictions.in_unit(unit) is not none)
      expect ledger.unit_history("acme", serial).records == unit.records
    }
  }
}
