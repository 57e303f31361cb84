import ./samples { logged, sample_prices }

// Returns the field that's refused if histories may have two records, and S and A already have.
fn refused_field(record: Record) -> Text? {
  var ledger = Ledger()
  _ = ledger.add("acme", sample_prices, [
    logged(1, "S", "A", :failed),
    logged(2, "S", "B", :replaced("A")),
    record,
  ])
  quotas = Quotas { factory_records: 3, history_records: 2 }
  quotas.enforce(ledger, "acme", "east", [record]) catch e { return error.field_of(e) }
  none
}

test "a history may reach its limit, and not pass it" {
  expect refused_field(logged(3, "T", "B", :failed)) is none
  expect refused_field(logged(3, "S", "C", :failed)) == "records[0].serial"
  expect refused_field(logged(3, "T", "A", :failed)) == "records[0].chip"
  expect refused_field(logged(3, "T", "C", :replaced("A"))) == "records[0].old_chip"
}

test "another agreement's records count toward no limit" {
  (own, other) = each(("acme", "acme-two"), ("acme-two", "acme"))
  var ledger = Ledger()
  log = [logged(1, "S", "B", :replaced("A"))]
  _ = ledger.add(other, sample_prices, [log[0], logged(2, "S", "A", :replaced("B"))])
  _ = ledger.add(own, sample_prices, log)
  quotas = Quotas { factory_records: 1, history_records: 1 }
  expect quotas.enforce(ledger, own, "east", log) succeeds
}
