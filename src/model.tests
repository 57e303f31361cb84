// A slow, plain model of the counts and flags. It's written from SPEC.md, NOTES.md and README.md,
// and never calls the code that it checks.
import ./contradictions { Kind }
import ./counts { Counts }
import ./history { Record }
import ./history_ids { Subject }
import ./terms { Prices }

// The model knows only these. There are so few that drawn records keep meeting.
pub const chips: List<Text> = ["A", "B", "C"]
pub const serials: List<Text> = ["S", "T"]
pub const factories: List<Text> = ["east", "west"]

pub fn level_of(record: Record) -> Int {
  if record.event is :programmed(level) { level } else { 0 }
}

fn old_chip_of(record: Record) -> Text {
  if record.event is :replaced(chip) { chip } else { "" }
}

fn losses_of(chip: Str, log: [Record]) -> List<Record> {
  log.filter(it => old_chip_of(it) == chip or (it.chip == chip and it.event is :scrapped))
}

fn came_back(chip: Str, log: [Record]) -> Bool {
  losses_of(chip, log).any(loss => {
    passes = log.filter(it => it.event is :passed and it.at >= loss.at)
    passes.any(it => it.chip == chip or (loss.event is :scrapped and it.serial == loss.serial))
  })
}

fn has_failed(chip: Str, log: [Record]) -> Bool {
  not losses_of(chip, log).is_empty() and not came_back(chip, log)
}

pub fn expected_kinds(chip: Str, log: [Record]) -> List<Kind> {
  named = log.filter(it => it.chip == chip or old_chip_of(it) == chip)
  programmings = named.filter(it => level_of(it) > 0)
  var kinds = List<Kind>()
  if Set.of(named.map(it => it.serial)).size > 1 { kinds.push(:chip_with_two_serials) }
  if came_back(chip, log) { kinds.push(:passed_after_write_off) }
  if losses_of(chip, log).any(loss => programmings.any(it => it.at > loss.at)) {
    kinds.push(:programmed_after_write_off)
  }

  if programmings.is_empty() and named.any(it => it.event is :passed) {
    kinds.push(:passed_without_programming)
  }

  if not programmings.is_empty()
      and named.any(
        pass => pass.event is :passed and programmings.all(it => pass.at + 24h < it.at)
      ) {
    kinds.push(:passed_before_programming)
  }

  if programmings.size > 10 { kinds.push(:programmed_too_often) }
  if has_failed(chip, log) and not late_fittings(chip, log).is_empty() {
    kinds.push(:fitted_after_write_off)
  }

  kinds
}

// The replacements that fit the chip, and are later than all of its write-offs.
fn late_fittings(chip: Str, log: [Record]) -> List<Record> {
  losses = losses_of(chip, log)
  log.filter(
    it => it.chip == chip and it.event is :replaced(_) and losses.all(loss => loss.at < it.at)
  )
}

// The chip's last write-off, and the first of its late fittings. At one instant, a history has the
// replacements before the scraps.
pub fn evidence_of_refitting(chip: Str, log: [Record]) -> List<Record> {
  [losses, fittings] = [losses_of(chip, log), late_fittings(chip, log)].map(records => {
    records.sorted_by(it => {
      (it.at, it.event is :scrapped, it.factory, it.station, it.serial, it.chip, old_chip_of(it))
    })
  }) else panic("there are two")

  [losses[losses.size - 1], fittings[0]]
}

// The chip's first programming and its eleventh.
pub fn evidence_of_overuse(chip: Str, log: [Record]) -> List<Record> {
  programmings = log
    .filter(it => it.chip == chip and level_of(it) > 0)
    .sorted_by(it => (it.at, it.factory, level_of(it), it.station, it.serial))
  [programmings[0], programmings[10]]
}

// Starts from each of one instant's replacements in turn, and sees if it can take every step.
fn in_line_if_possible(repairs: [Record]) -> List<Record> {
  steps = Set.of(repairs.map(it => (old_chip_of(it), it.chip)))
  for start in repairs {
    var line: List<Text> = [old_chip_of(start)]
    while repairs.first_where(it => old_chip_of(it) == line.last() and not line.has(it.chip))
        is some(next) {
      line.push(next.chip)
    }

    if line.size == steps.size + 1 {
      return line.flat_map(chip => repairs.filter(it => it.chip == chip))
    }
  }

  copy repairs
}

// Of the scans of one replacement, only the first is here.
pub fn repairs_of(serial: Str, log: [Record]) -> List<Record> {
  repairs = log
    .filter(it => it.serial == serial and it.event is :replaced(_))
    .sorted_by(it => (it.at, it.factory, it.station, it.chip, old_chip_of(it)))
  in_order = repairs.chunks_by(it => it.at).flat_map(instant => in_line_if_possible(instant))
  in_order.chunks_by(it => (old_chip_of(it), it.chip[..])).map(scans => scans[0])
}

// Lists the chips that the replacements say the unit has had, and holds each record against that.
pub fn is_on_two_chips(serial: Str, log: [Record]) -> Bool {
  unit = log.filter(it => it.serial == serial)
  repairs = repairs_of(serial, log)
  first = repairs.first() else return Set.of(unit.map(it => it.chip)).size > 1
  var succession: List<Text> = [old_chip_of(first)]
  succession.extend(repairs.map(it => it.chip))
  repairs.map(old_chip_of) != succession[..repairs.size] or unit.any(record => {
    fitted = succession[repairs.count(it => it.at <= record.at)]
    if record.event is :passed { record.chip != fitted } else { not succession.has(record.chip) }
  })
}

pub fn histories() -> List<(Subject, Text)> {
  chips.map(chip => (Subject.chip, copy chip)) + serials.map(serial => (Subject.unit, copy serial))
}

pub fn naming(subject: Subject, id: Str, log: [Record]) -> List<Record> {
  log.filter(it => if subject is :unit {
    it.serial == id
  } else {
    it.chip == id or old_chip_of(it) == id
  })
}

pub fn kinds_of(subject: Subject, id: Str, log: [Record]) -> List<Kind> {
  if subject is :chip { return expected_kinds(id, log) }
  if is_on_two_chips(id, log) { [:serial_on_two_chips] } else { [] }
}

// What a version follows: where each record that names the history stands, and its
// kinds of contradiction.
pub data Facts { stored: Set<Record>, aside: Set<Record>, kinds: List<Kind> }

pub fn facts_of(subject: Subject, id: Str, stored: [Record], aside: [Record]) -> Facts {
  rest = stored.filter(record => not aside.has(record))
  Facts {
    stored: Set.of(naming(subject, id, stored)),
    aside: Set.of(naming(subject, id, aside)),
    kinds: kinds_of(subject, id, rest),
  }
}

// The first that the unit's replacements say of the chip is that it went in, and by then one that
// was programmed for the unit has come out.
fn came_as_spare(chip: Str, serial: Str, log: [Record]) -> Bool {
  repairs = repairs_of(serial, log)
  at = repairs.find_where(it => it.chip == chip or old_chip_of(it) == chip) else return false
  repairs[at].chip == chip and repairs[..at + 1].any(repair => {
    log.any(it => it.serial == serial and it.chip == old_chip_of(repair) and level_of(it) > 0)
  })
}

// Each step up in level is bought once for each chip, by whoever first needed it.
pub fn expected_counts(factory: Str, log: [Record], prices: Prices) -> Counts {
  var expected = Counts {}
  for chip in chips {
    programmings = log.filter(record => record.chip == chip and level_of(record) > 0)
    is_failure = has_failed(chip, log)
    for record in programmings.filter(it => it.factory == factory) {
      earlier = programmings.filter(it => {
        (it.at, it.factory[..], level_of(it), it.station[..], it.serial[..])
          < (record.at, record.factory[..], level_of(record), record.station[..], record.serial[..])
      })

      for level in 1..=prices.size {
        step_price = prices[level - 1] - (prices.get(level - 2) else 0)
        if level_of(record) >= level and earlier.all(it => level_of(it) < level) {
          expected.charged_points += step_price
          if is_failure { expected.failed_points += step_price }
        }
      }

      if earlier.is_empty() {
        if is_failure { expected.failed_chips += 1 }
        if came_as_spare(chip, record.serial, log) {
          expected.replacement_chips += 1
        } else {
          expected.new_units += 1
        }
      } else if earlier.all(it => level_of(it) < level_of(record)) {
        expected.upgrades += 1
      } else {
        expected.reprogrammings += 1
      }
    }
  }

  expected
}

// The chips that came back, in order, each with what the factory is charged for it, if anything.
pub fn expected_lost_credits(factory: Str, log: [Record], prices: Prices) -> List<(Text, Int)> {
  chips.filter(chip => came_back(chip, log)).filter_map(chip => {
    points = expected_counts(factory, log.filter(it => it.chip == chip), prices).charged_points
    if points > 0 { (copy chip, Int(points)) } else { none }
  })
}
