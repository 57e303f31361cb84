// These tests break each rule in `State.rules` on purpose. The routes never do, so nothing else
// would notice if a rule were weakened or removed.
import ./samples { logged, sample_prices }

// Returns whether the rules let the holder of a key make this edit. Each key's id is its factory's
// name, and east has logged one record.
fn is_allowed(key_id: Str, make_edit: fn(edit State)) -> Bool {
  var before = State {}
  for name in ["east", "west"] {
    before.keys.put(name, AccessKey { agreement: "acme", holder: :factory(name), hash: name })
  }

  add_record(edit before, "acme", 1)
  var after = copy before, tx = saved_state.fake_tx(key_id, Moment.epoch())
  make_edit(edit after)
  saved_state.run_rules(before, after, edit tx)
  tx.broken_rule is none
}

fn add_record(edit state: State, agreement: Str, minute: u8) {
  _ = state.ledger.add(agreement, sample_prices, [logged(minute, "S", "A", :programmed(1))])
}

test "a factory logs only in its own name" {
  expect is_allowed("east", state => add_record(edit state, "acme", 2))
  expect not is_allowed("west", state => add_record(edit state, "acme", 2))
  expect not is_allowed("east", state => add_record(edit state, "other", 2))
}

test "a record is never removed" {
  expect not is_allowed("east", state => state.ledger = Ledger())
}

test "a factory can't change terms, allowances or keys" {
  terms = Terms { prices: [1], failure_credit_percent: 100 }
  expect not is_allowed("east", state => state.agreements.put("acme", terms))
  expect not is_allowed("east", state => state.factories.put(("acme", "east"), Factory {
    allowance: 9,
  }))

  expect not is_allowed("east", state => state.keys.remove("west"))
}
