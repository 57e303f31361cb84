// The words in which the ledger's methods claim what they leave alone. The proof of `State.rules`
// is too large to be found without those claims.
part of ledger

// The two have the same records, but some of this agreement's that count in one are aside in the
// other.
spec fn has_only_set_aside(one: Ledger, other: Ledger, agreement: Str) -> Bool {
  every key: RecordKey {
    (other.records.row(key) == one.records.row(key)
        and other.asides.row(key) == one.asides.row(key))
      or (key.0 == agreement
        and one.records.row(key) is some(record)
        and one.asides.row(key) is none
        and other.records.row(key) is none
        and other.asides.row(key)?.record == record)
  }
}

// Nothing has been settled, and no other agreement's history has been opened or revised.
spec fn Ledger.has_only_opened(self, before: Ledger, agreement: Str) -> Bool {
  every key: HistoryKey {
    (@settlements.row(key) == before.settlements.row(key)
        and @revisions.row(key) == before.revisions.row(key))
      or (key.0 == agreement and @settlements.row(key) is none)
  }
}

// No record that has come or gone is in a settled history.
spec fn Ledger.hides_nothing(self, before: Ledger) -> Bool {
  every key: RecordKey {
    if @records.row(key) != before.records.row(key)
        and (@records.row(key) else before.records.row(key)) is some(record) {
      @settlements.row(HistoryId.of_unit(key.0, record.serial).key()) is none
        and @settlements.row(HistoryId.of_chip(key.0, record.chip).key()) is none
        and if record.event is :replaced(removed) {
          @settlements.row(HistoryId.of_chip(key.0, removed).key()) is none
        }
    }
  }
}
