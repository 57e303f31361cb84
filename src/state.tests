// These tests break each rule in `State.rules` on purpose. The routes never do, so nothing else
// would notice if a rule were weakened or removed. Each names the rule that refuses its edit, so
// that another can't stand in for it.
import ./counts { Counts }
import ./ledger {
  forge_account, forge_edition_0, forge_edition_1, forge_flag, forge_record, forge_recount,
}
import ./ledger { RecordKey, Version, forge_aside, forge_revision, forge_share, forge_spare }
import ./samples { logged, sample_prices }

const agreed = Terms { prices: sample_prices, failure_credit_percent: 10 }

// Has just the agreement acme, and this log.
pub fn state_with(log: [Record]) -> State {
  var state = State {}
  state.agreements.put("acme", agreed)
  _ = state.ledger.add("acme", sample_prices, log)
  state
}

// Returns the rule that stops this caller from making this edit. Each key's id is its holder's
// name. East has programmed the chip A, for 10 points.
fn broken_rule(caller: Str, make_edit: fn(edit State)) -> Text? {
  rule_that_stops(caller, usual_state(), make_edit)
}

fn usual_state() -> State {
  var before = State {}
  before.agreements.put("acme", agreed)
  before.keys.put("auditor", AccessKey { agreement: "acme", holder: :auditor, hash: "auditor" })
  for name in ["east", "west"] {
    before.keys.put(name, AccessKey { agreement: "acme", holder: :factory(name), hash: name })
  }

  add_record(edit before, "acme", 1)
  before
}

fn rule_that_stops(caller: Str, before: State, make_edit: fn(edit State)) -> Text? {
  role = if caller == "vendor" { vendor_role } else { 0 }
  var after = copy before, tx = saved_state.fake_tx(caller, Moment.epoch(), role)
  make_edit(edit after)
  saved_state.run_rules(before, after, edit tx)
  tx.broken_rule.map(refusal => "{refusal.text()}")
}

fn add_record(edit state: State, agreement: Str, minute: u8) {
  _ = state.ledger.add(agreement, sample_prices, [logged(minute, "S", "A", :programmed(1))])
}

test "a factory logs only in its own name" {
  rule = "a factory logs only in its own name"
  expect broken_rule("east", state => add_record(edit state, "acme", 2)) is none
  expect broken_rule("east", state => add_record(edit state, "other", 2)) == rule
  for caller in ["west", "auditor", "vendor", ""] {
    expect broken_rule(caller, state => add_record(edit state, "acme", 2)) == rule
  }
}

test "a record is never changed or removed, even by the vendor" {
  (caller, rule) = (each("east", "vendor"), "a record is never changed or removed")
  expect broken_rule(caller, state => state.ledger = Ledger()) == rule
  for record in [none, some(logged(2, "S", "A", :programmed(1)))] {
    expect broken_rule(caller, state => forge_record(edit state.ledger, ("acme", "A", 0), record))
      == rule
  }
}

test "only the vendor changes terms, allowances and keys" {
  caller = each("east", "auditor", "", "vendor")
  rule: Text? = if caller == "vendor" {
    none
  } else {
    "only the vendor changes terms, allowances and keys"
  }

  terms = Terms { ..agreed, failure_credit_percent: 100 }
  expect broken_rule(caller, state => state.agreements.put(each("acme", "other"), terms)) == rule
  expect broken_rule(caller, state => state.factories.put(("acme", "east"), Factory {
    allowance: 9,
  })) == rule

  expect broken_rule(caller, state => state.keys.remove("west")) == rule
}

const price_rule: Str = "A level's price can't change, though higher levels can be added."

test "a level keeps its price, even if its agreement is removed" {
  expect broken_rule("vendor", state => state.agreements.remove("acme")) == price_rule
  cheaper = Terms { ..agreed, prices: [9, 15, 25] }
  expect broken_rule("vendor", state => state.agreements.put("acme", cheaper)) == price_rule
}

// The other agreement's name begins with that of the one which has the record.
test "prices are fixed just when their agreement has a record, even one that's set aside" {
  var before = each(usual_state(), state_with_aside())
  before.agreements.put("acme-two", agreed)
  agreement = each("acme", "acme-two")
  terms = Terms { ..agreed, prices: each([9, 15, 25], [10, 15], [11]) }
  rule: Text? = if agreement == "acme" { price_rule } else { none }
  expect rule_that_stops("vendor", before, state => state.agreements.put(agreement, terms)) == rule
}

test "a price can't change along with the first record, and no agreement is removed" {
  broken = rule_that_stops("vendor", state_with([]), state => {
    if each(true, false) { return state.agreements.remove("acme") }
    state.agreements.put("acme", Terms { ..agreed, prices: [9] })
    add_record(edit state, "acme", 1)
  })

  expect broken == price_rule
}

test "nobody changes another agreement's counts or flags" {
  (caller, agreement) = (each("east", ""), each("acme", "other"))
  is_own = caller == "east" and agreement == "acme"
  rule: Text? = if is_own { none } else { "nobody changes another agreement's counts or flags" }
  counts = Counts { reprogrammings: 1 }
  expect broken_rule(caller, state => forge_flag(edit state.ledger, agreement)) == rule
  expect broken_rule(caller, state => forge_account(edit state.ledger, (agreement, "west"), counts))
    == rule
  expect broken_rule(
    caller,
    state => forge_share(edit state.ledger, (agreement, "B", "west"), counts),
  ) == rule
}

// Tries a row in each of the tables that follow from the records. No points change.
fn forge_something(edit state: State, agreement: Str) {
  counts = Counts { reprogrammings: 1 }
  match each(0..4) {
    0 => forge_flag(edit state.ledger, agreement)
    1 => forge_spare(edit state.ledger, (agreement, "A"), "S")
    2 => forge_account(edit state.ledger, (agreement, "west"), counts)
    else => forge_share(edit state.ledger, (agreement, "B", "west"), counts)
  }
}

test "a correction may change only the agreement that it's for, and no caller may make one" {
  (caller, is_for, changed) =
    (each("", "east", "vendor"), each("acme", "other"), each("acme", "other"))
  is_own = if caller == "east" { changed == "acme" } else { caller == "" and changed == is_for }
  rule: Text? = if is_own { none } else { "nobody changes another agreement's counts or flags" }
  expect broken_rule(caller, state => {
    forge_something(edit state, changed)
    state.mark_correction(is_for)
  }) == rule
}

test "a correction can't add, remove or move points" {
  (paid, failed) = (Counts { charged_points: 10 }, Counts { charged_points: 10, failed_points: 10 })
  expect broken_rule("", state => {
    match each(0..4) {
      0 => forge_account(edit state.ledger, ("acme", "west"), paid)
      1 => forge_account(edit state.ledger, ("acme", "east"), failed)
      2 => forge_share(edit state.ledger, ("acme", "A", "east"), failed)
      else => {
        forge_share(edit state.ledger, ("acme", "A", "east"), none)
        forge_share(edit state.ledger, ("acme", "B", "east"), paid)
      }
    }

    state.mark_correction("acme")
  }) == "a correction changes nobody's points"
}

// Under bolt, east has put a unit's first chip back. It's charged 80 points, and 40 of them failed.
fn state_with_bolt() -> State {
  var state = state_with([])
  state.agreements.put("bolt", Terms { ..agreed, prices: [40, 60] })
  _ = state.ledger.add(
    "bolt",
    [40, 60],
    [
      logged(0, "S", "A", :programmed(1)),
      logged(30, "S", "B", :programmed(1)),
      logged(60, "S", "B", :replaced("A")),
      logged(61, "S", "A", :replaced("B")),
      logged(70, "S", "A", :passed),
    ],
  )
  state
}

test "a correction can't count one agreement's chips at another's prices" {
  broken = rule_that_stops("", state_with_bolt(), state => {
    for chip in ["A", "B"] {
      forge_recount(edit state.ledger, "bolt", chip, sample_prices)
    }

    expect state.ledger.account("bolt", "east").counts
      is Counts { charged_points: 20, failed_points: 10, .. }
    state.mark_correction("bolt")
  })

  expect broken == "a correction changes nobody's points"
}

// What an earlier release may have left. The edition 0 had other rules, so any of its flags and
// spares may be right or wrong.
pub type OldData = edition_0_all_right | edition_0_all_wrong | edition_1

// Makes the stored data look like an earlier release's, while no server is running.
pub fn store_old_data(old_data: OldData) {
  with saved_state.Store = database.open() {
    for agreement in database.state().agreements.all().keys() {
      database.change(rules.no_caller(), (state, _) => {
        match old_data {
          :edition_0_all_right => forge_edition_0(edit state.ledger, agreement, is_wrong: false)
          :edition_0_all_wrong => forge_edition_0(edit state.ledger, agreement, is_wrong: true)
          :edition_1 => forge_edition_1(edit state.ledger, agreement)
        }

        state.mark_correction(agreement)
      })
    }

    edition = if old_data is :edition_1 { 1 } else { 0 }
    database.change(rules.no_caller(), (state, _) => state.edition = edition)
    database.close()
  }
}

// Returns the rule that's broken if east's share in the chip A and a factory's total are set to
// these.
fn rule_broken_by(share: Counts?, factory: Str, total: Counts) -> Text? {
  broken_rule("east", state => {
    forge_share(edit state.ledger, ("acme", "A", "east"), share)
    forge_account(edit state.ledger, ("acme", factory), total)
  })
}

test "a factory is charged the sum of what its chips cost" {
  rule = "a factory is charged the sum of what its chips cost"
  (paid, more) = (Counts { charged_points: 10 }, Counts { charged_points: 15 })
  expect rule_broken_by(more, "east", more) is none
  expect rule_broken_by(more, "east", paid) == rule
  expect rule_broken_by(paid, "east", more) == rule
  expect rule_broken_by(none, "east", paid) == rule
  expect rule_broken_by(more, "west", Counts { charged_points: 5 }) == rule
}

test "a factory's failures are the sum of its failed chips" {
  rule = "a factory's failures are the sum of its failed chips"
  (paid, failed) = (Counts { charged_points: 10 }, Counts { charged_points: 10, failed_points: 10 })
  expect rule_broken_by(failed, "east", failed) is none
  expect rule_broken_by(failed, "east", paid) == rule
  expect rule_broken_by(paid, "east", failed) == rule
  expect rule_broken_by(failed, "west", Counts { failed_points: 10 }) == rule
}

fn add_ruling(edit state: State, agreement: Str, by: Str = "vendor") {
  ruling = Ruling {
    action: :set_aside,
    reason: "checked",
    records: [],
    histories: [],
    at: Moment.epoch(),
    by,
  }

  state.rulings.insert((agreement, state.rulings.count_under(agreement) + 1), ruling)
  state.ruled_agreement = agreement
}

fn first_record() -> Record { logged(1, "S", "A", :programmed(1)) }

// East's record has been set aside, by the ruling 1.
fn state_with_aside() -> State {
  var state = usual_state()
  state.ledger.set_aside("acme", sample_prices, [first_record()], 1)
  add_ruling(edit state, "acme")
  state
}

test "setting aside and restoring can't lose, change or make up a record" {
  key: RecordKey = ("acme", "A", 0)
  other = logged(2, "S", "A", :programmed(1))
  is_aside = each(false, true)
  broken = rule_that_stops(
    "vendor",
    if is_aside { state_with_aside() } else { usual_state() },
    state => {
      add_ruling(edit state, "acme")
      match each(0..4) {
        0 => forge_aside(edit state.ledger, key, if is_aside { none } else { first_record() })
        1 => forge_aside(edit state.ledger, ("acme", "A", 1), other)
        2 => {
          forge_record(edit state.ledger, key, none)
          forge_aside(edit state.ledger, key, other)
        }
        else => {
          forge_record(edit state.ledger, key, other)
          forge_aside(edit state.ledger, key, none)
        }
      }
    },
  )

  expect broken == "a record is never changed or removed"
}

test "a ruling is never changed or removed" {
  broken = rule_that_stops("vendor", state_with_aside(), state => {
    if each(true, false) { return state.rulings.remove(("acme", 1)) }
    _ = state.rulings.update(("acme", 1), ruling => ruling.reason = "another")
  })

  expect broken == "a ruling is never changed or removed"
}

test "a ruling is for one agreement, in the name of someone who may rule" {
  rule = "a ruling is for one agreement, in the name of someone who may rule"
  expect broken_rule("vendor", state => add_ruling(edit state, "acme")) is none
  expect broken_rule("auditor", state => add_ruling(edit state, "acme", by: "auditor")) is none
  expect broken_rule("auditor", state => add_ruling(edit state, "other", by: "auditor")) == rule
  expect broken_rule("vendor", state => add_ruling(edit state, "acme", by: "auditor")) == rule
  for caller in ["east", ""] {
    expect broken_rule(caller, state => add_ruling(edit state, "acme", by: caller)) == rule
  }

  expect broken_rule("vendor", state => {
    for agreement in ["acme", "other"] { add_ruling(edit state, agreement) }
  }) == rule
}

test "only the vendor's ruling sets a record aside or restores it" {
  (caller, ruled) = each(
    ("vendor", "acme"),
    ("vendor", "other"),
    ("vendor", ""),
    ("auditor", "acme"),
    ("east", ""),
    ("", ""),
  )
  is_aside = each(false, true)
  broken = rule_that_stops(
    caller,
    if is_aside { state_with_aside() } else { usual_state() },
    state => {
      if ruled != "" { add_ruling(edit state, ruled, by: caller) }
      if is_aside {
        return state.ledger.restore("acme", sample_prices, [first_record()])
      }

      state.ledger.set_aside("acme", sample_prices, [first_record()], 1)
    },
  )

  expect broken == match (caller, ruled) {
    ("vendor", "acme") => none
    ("vendor" | "", _) => "nobody changes another agreement's counts or flags"
    else => "only the vendor's ruling sets a record aside or restores it"
  }
}

test "a ruling changes only its own agreement" {
  changed = each("acme", "other")
  rule: Text? = if changed == "acme" {
    none
  } else {
    "nobody changes another agreement's counts or flags"
  }

  expect broken_rule("vendor", state => {
    forge_something(edit state, changed)
    add_ruling(edit state, "acme")
  }) == rule
}

test "an auditor changes no count or flag" {
  expect broken_rule("auditor", state => {
    if each(true, false) {
      forge_something(edit state, "acme")
    } else {
      forge_revision(edit state.ledger, "acme")
    }

    add_ruling(edit state, "acme", by: "auditor")
  }) == "an auditor changes no count or flag"
}

fn settle(edit state: State, id: HistoryId) {
  state.ledger.settle(id, Version { records: 1, revision: 0, kinds: [] })
}

test "only a ruling settles a history, and only in its own agreement" {
  (caller, ruled) = each(("vendor", "acme"), ("vendor", "other"), ("auditor", ""), ("east", ""))
  rule: Text? = match ruled {
    "acme" => none
    "other" => "nobody changes another agreement's histories"
    else => "only a ruling settles a history"
  }

  expect broken_rule(caller, state => {
    if ruled != "" { add_ruling(edit state, ruled) }
    settle(edit state, HistoryId.of_unit("acme", "S"))
  }) == rule
}

test "nobody opens another agreement's history, or changes its version" {
  var before = usual_state()
  settle(edit before, HistoryId.of_unit("other", "S"))
  broken = rule_that_stops("vendor", before, state => {
    add_ruling(edit state, "acme")
    if each(true, false) { return forge_revision(edit state.ledger, "another") }
    state.ledger.reopen(HistoryId.of_unit("other", "S"))
  })

  expect broken == "nobody changes another agreement's histories"
}

test "a record that comes or goes opens its histories" {
  id = each(
    HistoryId.of_unit("acme", "S"),
    HistoryId.of_chip("acme", "A"),
    HistoryId.of_chip("acme", "B"),
  )
  (repair, step) = (logged(2, "S", "B", :replaced("A")), each(0..3))
  var before = usual_state()
  if step > 0 { _ = before.ledger.add("acme", sample_prices, [repair]) }
  if step > 1 { before.ledger.set_aside("acme", sample_prices, [repair], 1) }
  settle(edit before, id)
  broken = rule_that_stops(if step == 0 { "east" } else { "vendor" }, before, state => {
    match step {
      0 => _ = state.ledger.add("acme", sample_prices, [repair])
      1 => state.ledger.set_aside("acme", sample_prices, [repair], 1)
      else => state.ledger.restore("acme", sample_prices, [repair])
    }

    if step > 0 { add_ruling(edit state, "acme") }
    settle(edit state, id)
  })

  expect broken == "a record that comes or goes opens its histories"
}
