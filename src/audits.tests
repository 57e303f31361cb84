import random
import ./model
import ./state { state_with }

fn Life.name(self) -> Text {
  match self {
    :unit(unit) => "unit {unit.serial}"
    :chip(chip) => "chip {chip.chip}"
  }
}

// How many records it takes to make the history: its own, and for a unit, those of each chip.
fn Life.records_needed(self, log: [Record]) -> Int {
  match self {
    :chip(chip) => log.count(record => record.names_chip(chip.chip))
    :unit(unit) => unit.history.size + Set.of(unit.history.map(it => it.chip))
      .keys()
      .sum(chip => { log.count(record => record.names_chip(chip)) })
  }
}

test "pages list each contradiction once, and each has as many as its limits allow" {
  var rng = random.new(1)
  for _ in 0..500 {
    var log = List<Record>()
    for _ in 0..rng.below(14) { log.push_unique(model.draw_record(edit rng)) }
    state = state_with(log)
    (limit, max_records) = (1 + rng.below(5), rng.below(40))

    var waiting = contradiction_page(state, "acme", ListPage {}, 1_000).histories, from = ""
    expect waiting.size == state.ledger.flags.size()
    while not waiting.is_empty() {
      page = contradiction_page(state, "acme", ListPage { from, limit }, max_records)
      var fitting = min(limit, waiting.size)
      while waiting[..fitting].sum(life => life.records_needed(log)) > max_records { fitting -= 1 }
      rest = waiting.split_off(max(fitting, 1))
      expect page.histories.map(life => life.name()) == waiting.map(life => life.name())
      expect (page.next is none) == rest.is_empty()
      waiting = rest
      from = page.next else ""
    }
  }
}
