import random
import ./draws { draw_log }
import ./model
import ./samples { sample_prices }
import ./state { state_with }

fn Life.name(self) -> Text {
  match self {
    :unit(unit) => "unit {unit.serial}"
    :chip(chip) => "chip {chip.chip}"
  }
}

// How many records it takes to make the history: its own, and for a unit, those of each chip.
fn Life.records_needed(self, log: [Record]) -> Int {
  match self {
    :chip(chip) => log.count(record => record.names_chip(chip.chip))
    :unit(unit) => unit.history.size + Set.of(unit.history.map(it => it.chip))
      .keys()
      .sum(chip => { log.count(record => record.names_chip(chip)) })
  }
}

test "pages list each contradiction once, and each has as many as its limits allow" {
  var rng = random.new(1)
  for _ in 0..500 {
    log = draw_log(edit rng)
    state = state_with(log)
    (limit, max_records) = (1 + rng.below(5), rng.below(40))

    var waiting = contradiction_page(state, "acme", ListPage {}, 1_000).histories, from = ""
    expect waiting.size == state.ledger.flags.size()
    while not waiting.is_empty() {
      page = contradiction_page(state, "acme", ListPage { from, limit }, max_records)
      var fitting = min(limit, waiting.size)
      while waiting[..fitting].sum(life => life.records_needed(log)) > max_records { fitting -= 1 }
      rest = waiting.split_off(max(fitting, 1))
      expect page.histories.map(life => life.name()) == waiting.map(life => life.name())
      expect (page.next is none) == rest.is_empty()
      waiting = rest
      from = page.next else ""
    }
  }
}

// The histories that the query's state, kind and factory keep, in the list's order.
fn expected_names(wanted: ListPage, state: State, rest: [Record], settled: [Text]) -> List<Text> {
  kept = model.histories().filter(((subject, id)) => {
    kinds = model.kinds_of(subject, id, rest)
    if kinds.is_empty() { return false }
    shown = if subject is :unit {
      unit_view(state, "acme", id, 0).history
    } else {
      chip_view(state, "acme", id, 0).history
    }

    (wanted.state is :all or settled.has(id) == (wanted.state is :settled))
      and (wanted.kind is none or kinds.any(kind => kind == wanted.kind))
      and (wanted.factory is none
        or shown.any(it => it.factory == wanted.factory and it.set_aside is none))
  })

  kept.map(((subject, id)) => "{subject} {id}")
}

test "filtered pages list each history that's wanted once, however little work each may do" {
  var rng = random.new(4), empty_pages = 0
  for _ in 0..2_000 {
    log = draw_log(edit rng)
    var settled = List<Text>()
    aside = log.filter(_ => rng.below(4) == 0)
    var state = state_with(log)
    state.ledger.set_aside("acme", sample_prices, aside, 1)
    for (key, subject) in state.ledger.flags.all().to_list().filter(_ => rng.below(2) == 0) {
      id = HistoryId.of_flag(key, subject)
      state.ledger.settle(id, state.ledger.current_version(id))
      settled.push(id.marking)
    }

    var listed = List<Text>()
    var wanted = ListPage {
      limit: 1 + rng.below(3),
      state: [StateFilter.open, :settled, :all][rng.below(3)],
      kind: Kind.all.get(rng.below(2 * Kind.all.size)),
      factory: ["east", "west", "north"].get(rng.below(6)),
    }

    max_records = rng.below(40)
    loop {
      page = contradiction_page(state, "acme", wanted, max_records)
      expect page.histories.size <= wanted.limit
      listed.extend(page.histories.map(life => life.name()))
      wanted.from = page.next else break
      if page.histories.is_empty() { empty_pages += 1 }
    }

    expect listed == expected_names(wanted, state, log.filter(it => not aside.has(it)), settled)
  }

  // A page doesn't go on looking for a match once it has done its work.
  expect empty_pages > 100
}

test "the work in the histories of chips, and in those of units, adds up to the counts" {
  var rng = random.new(2)
  for _ in 0..1_000 {
    log = draw_log(edit rng)
    state = state_with(log)
    of_chips = chips_in(log)
      .flat_map(chip => chip_view(state, "acme", chip, 0).history.filter(it => it.chip == chip))
    of_units = Set.of(log.map(it => it.serial))
      .keys()
      .flat_map(serial => unit_view(state, "acme", serial, 0).history)
    for factory in model.factories {
      counts = model.expected_counts(factory, log, sample_prices)
      for shown in [of_chips, of_units] {
        work = shown.filter(it => it.factory == factory).filter_map(it => it.work)
        expect work.count(it => it is :new_unit) == counts.new_units
        expect work.count(it => it is :replacement_chip) == counts.replacement_chips
      }
    }
  }
}

// The records that name a unit or a chip, in the order that they're shown.
fn naming(subject: Subject, id: Str, log: [Record]) -> List<Record> {
  History.of(model.naming(subject, id, log)).records
}

// `shown` has to be `fresh`, and also just these records, which the ruling 7 set aside.
fn expect_history(shown: [RecordView], fresh: [RecordView], aside: [Record]) {
  expect shown.filter(it => it.set_aside is none) == fresh
  expect shown.filter(it => it.set_aside is not none)
    == aside.map(record => RecordView { ..record_view(record), set_aside: 7 })
  expect shown.map(it => it.at).is_sorted()
}

test "a history is that of a fresh upload, and also shows its records that are set aside" {
  var rng = random.new(3)
  for _ in 0..1_000 {
    log = draw_log(edit rng)
    aside = log.filter(_ => rng.below(2) == 0)
    rest = log.filter(record => not aside.has(record))
    var state = state_with(log), fresh = state_with(rest)
    state.ledger.set_aside("acme", sample_prices, aside, 7)

    for serial in Set.of(log.map(it => it.serial)) {
      shown = unit_view(state, "acme", serial, 0)
      expected = if naming(:unit, serial, rest).is_empty() {
        UnitView { ..shown, chip: none, status: none, contradictions: [], history: [] }
      } else {
        unit_view(fresh, "acme", serial, 0)
      }

      expect (shown.chip, shown.status) == (expected.chip, expected.status)
      expect shown.contradictions == expected.contradictions
      expect shown.history_size == shown.history.size
      expect_history(shown.history, expected.history, naming(:unit, serial, aside))
    }

    for chip in history.chips_named_in(log) {
      shown = chip_view(state, "acme", chip, 0)
      expected = if naming(:chip, chip, rest).is_empty() {
        ChipView { ..shown, fate: none, charged_points: 0, contradictions: [], history: [] }
      } else {
        chip_view(fresh, "acme", chip, 0)
      }

      expect (shown.fate, shown.charged_points) == (expected.fate, expected.charged_points)
      expect shown.contradictions == expected.contradictions
      expect shown.history_size == shown.history.size
      expect_history(shown.history, expected.history, naming(:chip, chip, aside))
    }
  }
}
