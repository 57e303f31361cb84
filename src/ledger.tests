import ./samples { logged, sample_prices }

// Only this module can edit a ledger's tables. state.tests uses these to do what `add` never does.
pub fn forge_record(edit ledger: Ledger, key: RecordKey, record: Record?) {
  if record is some(forged) { ledger.records.put(key, forged) } else { ledger.records.remove(key) }
}

pub fn forge_aside(edit ledger: Ledger, key: RecordKey, record: Record?) {
  forged = record else return ledger.asides.remove(key)
  ledger.asides.put(key, Aside { record: forged, ruling: 1 })
}

pub fn forge_share(edit ledger: Ledger, key: (Text, Text, Text), counts: Counts?) {
  forged = counts else return ledger.shares.remove(key)
  ledger.shares.put(key, Share { account: (key.0, key.2), counts: forged })
}

pub fn forge_account(edit ledger: Ledger, key: (Text, Text), counts: Counts) {
  ledger.accounts.put(key, Account { counts })
}

pub fn forge_recount(edit ledger: Ledger, agreement: Str, chip: Str, prices: Prices) {
  ledger.recount(agreement, chip, ledger.chip_history(agreement, chip), prices)
}

pub fn forge_spare(edit ledger: Ledger, key: (Text, Text), serial: Text?) {
  if serial is some(unit) { ledger.spares.put(key, unit) } else { ledger.spares.remove(key) }
}

// Leaves the agreement as the edition 0 might have, with no table of spares. If `is_wrong`,
// each flag is the opposite of what it should be, and so is whether each spare is a replacement.
pub fn forge_edition_0(edit ledger: Ledger, agreement: Str, is_wrong: Bool) {
  for key in ledger.spares.all().under(agreement).keys() {
    if is_wrong {
      ledger.reclassify(agreement, key.1, not ledger.is_replacement(agreement, key.1))
    }

    ledger.spares.remove(key)
  }

  if not is_wrong { return }
  records = ledger.records.all().under(agreement).values()
  for subject in Subject.all {
    for marking in Set.of(records.map(it => if subject is :chip { it.chip } else { it.serial })) {
      id = HistoryId { agreement, subject, marking }
      ledger.set_flag(id, not ledger.flags.has(id.key()))
    }
  }
}

// The kinds of contradiction that the edition 1 would have found, of these.
pub fn known_to_edition_1(kinds: [Kind]) -> List<Kind> {
  kinds.filter(kind => kind is not :programmed_too_often | :fitted_after_write_off)
}

// Leaves the agreement with just the flags that the edition 1 would have set.
pub fn forge_edition_1(edit ledger: Ledger, agreement: Str) {
  for (key, subject) in ledger.flags.all().under(agreement).to_list() {
    id = HistoryId.of_flag(key, subject)
    ledger.set_flag(id, not known_to_edition_1(ledger.current_version(id).kinds).is_empty())
  }
}

pub fn forge_revision(edit ledger: Ledger, agreement: Str) {
  ledger.revise(HistoryId.of_unit(agreement, "S"))
}

pub fn forge_flag(edit ledger: Ledger, agreement: Str) {
  ledger.set_flag(HistoryId.of_unit(agreement, "S"), true)
}

test "a record that's sent again is counted once" {
  var ledger = Ledger {}
  (first, second) = (logged(1, "S", "A", :programmed(1)), logged(2, "S", "A", :programmed(1)))
  expect ledger.add("acme", sample_prices, [first, first]) == 1
  expect ledger.add("acme", sample_prices, [first, second]) == 1
  expect ledger.account("acme", "east") == Account {
    counts: Counts { new_units: 1, reprogrammings: 1, charged_points: 10 },
    records: 2,
  }
}

test "a late log moves the license to the factory that programmed the chip first" {
  var ledger = Ledger {}
  _ = ledger.add("acme", sample_prices, [logged(9, "S", "A", :programmed(2))])
  expect ledger.account("acme", "east").counts == Counts { new_units: 1, charged_points: 15 }

  _ = ledger.add("acme", sample_prices, [logged(1, "S", "A", :programmed(1), "west")])
  expect ledger.account("acme", "west").counts == Counts { new_units: 1, charged_points: 10 }
  expect ledger.account("acme", "east").counts == Counts { upgrades: 1, charged_points: 5 }
}

test "each agreement counts its own chips, even if one's name begins with another's" {
  var ledger = Ledger {}
  records = [logged(1, "S", "A", :programmed(1)), logged(1, "T", "AB", :programmed(1))]
  for agreement in ["acme-two", "acme"] {
    expect ledger.add(agreement, sample_prices, records) == 2
    expect ledger.account(agreement, "east").counts == Counts { new_units: 2, charged_points: 20 }
  }
}

test "each factory's part of a failed chip is a failure of its own, until the unit passes" {
  var ledger = Ledger {}
  _ = ledger.add("acme", sample_prices, [
    logged(1, "S", "A", :programmed(1)),
    logged(2, "S", "A", :programmed(2), "west"),
  ])
  _ = ledger.add("acme", sample_prices, [logged(3, "S", "A", :scrapped, "west")])
  expect ledger.account("acme", "east").counts is Counts { failed_chips: 1, failed_points: 10, .. }
  expect ledger.account("acme", "west").counts is Counts { failed_chips: 0, failed_points: 5, .. }

  _ = ledger.add("acme", sample_prices, [logged(4, "S", each("A", "B"), :passed)])
  expect ledger.account("acme", "east").counts == Counts { new_units: 1, charged_points: 10 }
  expect ledger.account("acme", "west").counts == Counts { upgrades: 1, charged_points: 5 }
}

test "a replaced chip is a failure, whichever log comes first" {
  var ledger = Ledger {}
  records = [logged(1, "S", "A", :programmed(1)), logged(2, "S", "B", :replaced("A"))]
  for record in each(records.sorted_by(it => it.at), records.reversed()) {
    _ = ledger.add("acme", sample_prices, [record])
  }

  expect ledger.account("acme", "east").counts.failed_points == 10
}

test "flags come and go as logs arrive" {
  var ledger = Ledger {}
  _ = ledger.add("acme", sample_prices, [
    logged(1, "S", "A", :programmed(1)),
    logged(4, "S", "B", :passed),
  ])
  expect ledger.flags.all().keys() == [("acme", "chip", "B"), ("acme", "unit", "S")]

  _ = ledger.add("acme", sample_prices, [
    logged(2, "S", "B", :replaced("A")),
    logged(3, "S", "B", :programmed(1)),
  ])
  expect ledger.flags.size() == 0
}

test "a spare is counted by the unit that it was first programmed for, as late logs change that" {
  var ledger = Ledger {}
  for (record, replacement_chips) in [
    (logged(5, "S", "B", :replaced("A")), 0),
    (logged(6, "S", "B", :programmed(1)), 0),
    (logged(1, "S", "A", :programmed(1)), 1),
    (logged(7, "T", "B", :programmed(2)), 1),
    (logged(2, "T", "B", :programmed(1)), 0),
    (logged(8, "S", "A", :failed), 0),
  ] {
    _ = ledger.add("acme", sample_prices, [record])
    expect ledger.account("acme", "east").counts.replacement_chips == replacement_chips
  }
}

test "without its first programming, a chip can be a replacement in a unit that the ruling doesn't name" {
  var ledger = Ledger {}
  mistake = logged(1, "T", "B", :programmed(1))
  _ = ledger.add("acme", sample_prices, [
    mistake,
    logged(2, "S", "A", :programmed(1)),
    logged(3, "S", "B", :replaced("A")),
    logged(4, "S", "B", :programmed(1)),
  ])
  ledger.set_aside("acme", sample_prices, [mistake], 1)
  expect ledger.account("acme", "east").counts is Counts { new_units: 1, replacement_chips: 1, .. }

  ledger.restore("acme", sample_prices, [mistake])
  expect ledger.account("acme", "east").counts is Counts { new_units: 2, replacement_chips: 0, .. }
}
