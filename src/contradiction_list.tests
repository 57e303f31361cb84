import random
import ./draws { draw_log }
import ./history { Record }
import ./model
import ./samples { sample_prices }
import ./state { state_with }

fn name_of(view: HistoryView) -> Text {
  match view {
    :unit(unit) => "unit {unit.serial}"
    :chip(chip) => "chip {chip.chip}"
  }
}

// How many records it takes to make the history: its own, and for a unit, those of each chip.
fn cost_of(view: HistoryView, log: [Record]) -> Int {
  match view {
    :chip(chip) => log.count(record => record.names_chip(chip.chip))
    :unit(unit) => unit.history.size + Set.of(unit.history.map(it => it.chip))
      .keys()
      .sum(chip => { log.count(record => record.names_chip(chip)) })
  }
}

test "pages list each contradiction once, and each has as many as its limits allow" {
  var rng = random.new(1)
  for _ in 0..500 {
    log = draw_log(edit rng)
    state = state_with(log)
    (limit, max_records) = (1 + rng.below(5), rng.below(40))

    var waiting = contradiction_page(state, "acme", ListQuery {}, 1_000).histories, from = ""
    expect waiting.size == state.ledger.flags.size()
    while not waiting.is_empty() {
      page = contradiction_page(state, "acme", ListQuery { from, limit }, max_records)
      var fitting = min(limit, waiting.size)
      while waiting[..fitting].sum(view => cost_of(view, log)) > max_records { fitting -= 1 }
      rest = waiting.split_off(max(fitting, 1))
      expect page.histories.map(name_of) == waiting.map(name_of)
      expect (page.next is none) == rest.is_empty()
      waiting = rest
      from = page.next else ""
    }
  }
}

// The histories that the query's state, kind and factory keep, in the list's order.
fn expected_names(wanted: ListQuery, state: State, rest: [Record], settled: [Text]) -> List<Text> {
  kept = model.histories().filter(((subject, id)) => {
    kinds = model.kinds_of(subject, id, rest)
    if kinds.is_empty() { return false }
    shown = match first_page(state, HistoryId { agreement: "acme", subject, marking: id }) {
      :unit(unit) => unit.history
      :chip(chip) => chip.history
    }

    (wanted.state is :all or settled.has(id) == (wanted.state is :settled))
      and (wanted.kind is none or kinds.any(kind => kind == wanted.kind))
      and (wanted.factory is none
        or shown.any(it => it.factory == wanted.factory and it.set_aside is none))
  })

  kept.map(((subject, id)) => "{subject} {id}")
}

test "filtered pages list each history that's wanted once, however little work each may do" {
  var rng = random.new(4), empty_pages = 0
  for _ in 0..2_000 {
    log = draw_log(edit rng)
    var settled = List<Text>()
    aside = log.filter(_ => rng.below(4) == 0)
    var state = state_with(log)
    state.ledger.set_aside("acme", sample_prices, aside, 1)
    for (key, subject) in state.ledger.flags.all().to_list().filter(_ => rng.below(2) == 0) {
      id = HistoryId.of_flag(key, subject)
      state.ledger.settle(id, state.ledger.current_version(id))
      settled.push(id.marking)
    }

    var listed = List<Text>()
    var wanted = ListQuery {
      limit: 1 + rng.below(3),
      state: [StateFilter.open, :settled, :all][rng.below(3)],
      kind: Kind.all.get(rng.below(2 * Kind.all.size)),
      factory: ["east", "west", "north"].get(rng.below(6)),
    }

    max_records = rng.below(40)
    loop {
      page = contradiction_page(state, "acme", wanted, max_records)
      expect page.histories.size <= wanted.limit
      listed.extend(page.histories.map(name_of))
      wanted.from = page.next else break
      if page.histories.is_empty() { empty_pages += 1 }
    }

    expect listed == expected_names(wanted, state, log.filter(it => not aside.has(it)), settled)
  }

  // A page doesn't go on looking for a match once it has done its work.
  expect empty_pages > 100
}
