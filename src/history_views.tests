import random
import ./draws { draw_log }
import ./history_ids { Subject }
import ./model
import ./samples { sample_prices }
import ./state { state_with }

test "the work in the histories of chips, and in those of units, adds up to the counts" {
  var rng = random.new(2)
  for _ in 0..1_000 {
    log = draw_log(edit rng)
    state = state_with(log)
    of_chips = chips_in(log)
      .flat_map(chip => chip_view(state, "acme", chip, 0).history.filter(it => it.chip == chip))
    of_units = Set.of(log.map(it => it.serial))
      .keys()
      .flat_map(serial => unit_view(state, "acme", serial, 0).history)
    for factory in model.factories {
      counts = model.expected_counts(factory, log, sample_prices)
      for shown in [of_chips, of_units] {
        work = shown.filter(it => it.factory == factory).filter_map(it => it.work)
        expect work.count(it => it is :new_unit) == counts.new_units
        expect work.count(it => it is :replacement_chip) == counts.replacement_chips
      }
    }
  }
}

// The records that name a unit or a chip, in the order that they're shown.
fn naming(subject: Subject, id: Str, log: [Record]) -> List<Record> {
  History.of(model.naming(subject, id, log)).records
}

// `shown` has to be `fresh`, and also just these records, which the ruling 7 set aside.
fn expect_history(shown: [RecordView], fresh: [RecordView], aside: [Record]) {
  expect shown.filter(it => it.set_aside is none) == fresh
  expect shown.filter(it => it.set_aside is not none)
    == aside.map(record => RecordView { ..record_view(record), set_aside: 7 })
  expect shown.map(it => it.at).is_sorted()
}

test "a history is that of a fresh upload, and also shows its records that are set aside" {
  var rng = random.new(3)
  for _ in 0..1_000 {
    log = draw_log(edit rng)
    aside = log.filter(_ => rng.below(2) == 0)
    rest = log.filter(record => not aside.has(record))
    var state = state_with(log), fresh = state_with(rest)
    state.ledger.set_aside("acme", sample_prices, aside, 7)

    for serial in Set.of(log.map(it => it.serial)) {
      shown = unit_view(state, "acme", serial, 0)
      expected = if naming(:unit, serial, rest).is_empty() {
        UnitView { ..shown, chip: none, status: none, contradictions: [], history: [] }
      } else {
        unit_view(fresh, "acme", serial, 0)
      }

      expect (shown.chip, shown.status) == (expected.chip, expected.status)
      expect shown.contradictions == expected.contradictions
      expect shown.history_size == shown.history.size
      expect_history(shown.history, expected.history, naming(:unit, serial, aside))
    }

    for chip in history.chips_named_in(log) {
      shown = chip_view(state, "acme", chip, 0)
      expected = if naming(:chip, chip, rest).is_empty() {
        ChipView { ..shown, fate: none, charged_points: 0, contradictions: [], history: [] }
      } else {
        chip_view(fresh, "acme", chip, 0)
      }

      expect (shown.fate, shown.charged_points) == (expected.fate, expected.charged_points)
      expect shown.contradictions == expected.contradictions
      expect shown.history_size == shown.history.size
      expect_history(shown.history, expected.history, naming(:chip, chip, aside))
    }
  }
}
