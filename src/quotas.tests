import random
import ./draws { draw_record }
import ./model
import ./samples { logged, sample_prices }

// Returns the field that's refused if histories may have two records, and S and A already have.
fn refused_field(record: Record) -> Text? {
  var ledger = Ledger()
  _ = ledger.add("acme", sample_prices, [
    logged(1, "S", "A", :failed),
    logged(2, "S", "B", :replaced("A")),
    record,
  ])
  quotas = Quotas { factory_records: 3, history_records: 2 }
  quotas.enforce(ledger, "acme", "east", [record]) catch e { return error.field_of(e) }
  none
}

test "a history may reach its limit, and not pass it" {
  expect refused_field(logged(3, "T", "B", :failed)) is none
  expect refused_field(logged(3, "S", "C", :failed)) == "records[0].serial"
  expect refused_field(logged(3, "T", "A", :failed)) == "records[0].chip"
  expect refused_field(logged(3, "T", "C", :replaced("A"))) == "records[0].old_chip"
}

test "another agreement's records count toward no limit" {
  (own, other) = each(("acme", "acme-two"), ("acme-two", "acme"))
  var ledger = Ledger()
  log = [logged(1, "S", "B", :replaced("A"))]
  _ = ledger.add(other, sample_prices, [log[0], logged(2, "S", "A", :replaced("B"))])
  _ = ledger.add(own, sample_prices, log)
  quotas = Quotas { factory_records: 1, history_records: 1 }
  expect quotas.enforce(ledger, own, "east", log) succeeds
}

// Whether one factory's whole log is within the quotas.
fn fits(own: [Record], quotas: Quotas) -> Bool {
  own.size <= quotas.factory_records
    and model.serials.all(serial => own.count(it => it.serial == serial) <= quotas.history_records)
    and model.chips.all(chip => {
      own.count(it => it.chip == chip or it.event == :replaced(chip)) <= quotas.history_records
    })
}

test "an upload is accepted just when the factory's own log fits, whatever others have logged or is set aside" {
  var rng = random.new(1)
  for _ in 0..300 {
    quotas = Quotas { factory_records: 1 + rng.below(8), history_records: 1 + rng.below(4) }
    var ledger = Ledger(), accepted = List<Record>()
    for _ in 0..10 {
      ledger.set_aside("acme", sample_prices, accepted.filter(_ => rng.below(4) == 0), 1)
      factory = model.factories[rng.below(2)]
      var upload = List<Record>(), log = copy accepted, after = copy ledger
      for _ in 0..=rng.below(3) { upload.push(Record { ..draw_record(edit rng), factory }) }

      for record in upload { log.push_unique(record) }
      _ = after.add("acme", sample_prices, upload)

      if fits(log.filter(it => it.factory == factory), quotas) {
        expect quotas.enforce(after, "acme", factory, upload) succeeds
        ledger = after
        accepted = log
      } else {
        expect quotas.enforce(after, "acme", factory, upload) fails error.Error { status: 409, .. }
      }
    }
  }
}
