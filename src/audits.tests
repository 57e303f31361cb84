import random
import ./model
import ./samples { sample_prices }
import ./state { state_with }

fn Life.name(self) -> Text {
  match self {
    :unit(unit) => "unit {unit.serial}"
    :chip(chip) => "chip {chip.chip}"
  }
}

// How many records it takes to make the history: its own, and for a unit, those of each chip.
fn Life.records_needed(self, log: [Record]) -> Int {
  match self {
    :chip(chip) => log.count(record => record.names_chip(chip.chip))
    :unit(unit) => unit.history.size + Set.of(unit.history.map(it => it.chip))
      .keys()
      .sum(chip => { log.count(record => record.names_chip(chip)) })
  }
}

test "pages list each contradiction once, and each has as many as its limits allow" {
  var rng = random.new(1)
  for _ in 0..500 {
    var log = List<Record>()
    for _ in 0..rng.below(14) { log.push_unique(model.draw_record(edit rng)) }
    state = state_with(log)
    (limit, max_records) = (1 + rng.below(5), rng.below(40))

    var waiting = contradiction_page(state, "acme", ListPage {}, 1_000).histories, from = ""
    expect waiting.size == state.ledger.flags.size()
    while not waiting.is_empty() {
      page = contradiction_page(state, "acme", ListPage { from, limit }, max_records)
      var fitting = min(limit, waiting.size)
      while waiting[..fitting].sum(life => life.records_needed(log)) > max_records { fitting -= 1 }
      rest = waiting.split_off(max(fitting, 1))
      expect page.histories.map(life => life.name()) == waiting.map(life => life.name())
      expect (page.next is none) == rest.is_empty()
      waiting = rest
      from = page.next else ""
    }
  }
}

test "the work in the histories of chips, and in those of units, adds up to the counts" {
  var rng = random.new(2)
  for _ in 0..1_000 {
    var log = List<Record>()
    for _ in 0..rng.below(14) { log.push_unique(model.draw_record(edit rng)) }
    state = state_with(log)
    of_chips = chips_in(log)
      .flat_map(chip => chip_view(state, "acme", chip, 0).history.filter(it => it.chip == chip))
    of_units = Set.of(log.map(it => it.serial))
      .keys()
      .flat_map(serial => unit_view(state, "acme", serial, 0).history)
    for factory in model.factories {
      counts = model.expected_counts(factory, log, sample_prices)
      for shown in [of_chips, of_units] {
        work = shown.filter(it => it.factory == factory).filter_map(it => it.work)
        expect work.count(it => it is :new_unit) == counts.new_units
        expect work.count(it => it is :replacement_chip) == counts.replacement_chips
      }
    }
  }
}
