// Random records, logs and prices, made of the few chips, serial numbers and factories that the
// model knows.
import random
import ./history { Event, Record }
import ./model { chips, factories, serials }
import ./samples { logged }
import ./terms { Price, Prices }

const stations: List<Text> = ["one", "two"]

// Some clocks are a day behind, so two records can be just under, at or over 24 hours apart.
pub fn draw_record(edit rng: random.Rng) -> Record {
  at = rng.below(3)
  event: Event = match rng.below(8) {
    0 | 1 | 2 => :programmed(rng.below(3) + 1)
    3 => :replaced(chips[(at + 1 + rng.below(2)) % 3])
    4 => :failed
    5 => :scrapped
    else => :passed
  }

  record =
    logged(u8(rng.below(6)), serials[rng.below(2)], chips[at], event, factories[rng.below(2)])
  clock_error = if rng.below(6) == 0 { 24h } else { 0s }
  Record { ..record, at: record.at - clock_error, station: stations[rng.below(2)] }
}

// Up to 13 records, with none twice.
pub fn draw_log(edit rng: random.Rng) -> List<Record> {
  var log = List<Record>()
  for _ in 0..rng.below(14) { log.push_unique(draw_record(edit rng)) }
  log
}

// Two levels often have the same price.
pub fn draw_prices(edit rng: random.Rng) -> Prices {
  var prices = List<Price>()
  for _ in 0..3 {
    prices.push((prices.last() else 1) + rng.below(3) * rng.below(20))
  }

  prices
}

pub fn logged_anywhere(record: Record, edit rng: random.Rng) -> Record {
  Record { ..record, factory: factories[rng.below(2)], station: stations[rng.below(2)] }
}

// One unit's life in an honest factory, with up to two repairs. A random log is seldom honest.
pub fn draw_honest_life(edit rng: random.Rng) -> List<Record> {
  var life = List<Record>(), parts = copy chips
  rng.shuffle(edit parts)
  parts.truncate(1 + rng.below(3))
  for index, chip in parts {
    fitted_at = u8(2 * index + 1)
    life.push(logged(fitted_at - u8(rng.below(2)), "S", chip, :programmed(1)))
    if index > 0 {
      life.push(logged(fitted_at, "S", chip, :replaced(parts[index - 1])))
    }

    for event in [Event.programmed(2), :failed, :passed] {
      if rng.below(2) == 0 {
        life.push(logged(fitted_at + u8(rng.below(2)), "S", chip, event))
      }
    }
  }

  if rng.below(3) == 0 { life.push(logged(7, "S", parts[parts.size - 1], :scrapped)) }
  life
}

// One unit's log, in which most replacements share their time with another.
pub fn draw_busy_bench(edit rng: random.Rng) -> List<Record> {
  var log = List<Record>()
  for _ in 0..rng.below(8) {
    (record, at) = (draw_record(edit rng), rng.below(3))
    repair =
      logged(u8(2 + rng.below(2)), "S", chips[at], :replaced(chips[(at + 1 + rng.below(2)) % 3]))
    log.push_unique(
      if rng.below(2) == 0 {
        Record { ..record, serial: "S" }
      } else {
        Record { ..repair, factory: record.factory, station: record.station }
      }
    )
  }

  log
}

// Chip A is programmed about ten times, often at one instant, among a few other records.
pub fn draw_rework(edit rng: random.Rng) -> List<Record> {
  var log = List<Record>()
  serial_count = 1 + rng.below(2)
  for _ in 0..9 + rng.below(6) {
    (serial, level) = (serials[rng.below(serial_count)], 1 + rng.below(3))
    log.push_unique(
      logged_anywhere(logged(u8(rng.below(6)), serial, "A", :programmed(level)), edit rng)
    )
  }

  for _ in 0..rng.below(4) { log.push_unique(draw_record(edit rng)) }
  log
}
