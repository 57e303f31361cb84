import ./samples { logged, sample_prices }
import ./state { state_with }

fn bill(chip: Str, records: [Record]) -> List<Text> {
  is_replacement = state_with(records).ledger.is_replacement("acme", chip)
  for_chip(chip, History.of(records), sample_prices, is_replacement)
    .map(charge => "{charge.record.factory} {charge.work} {charge.points}")
}

test "reprogramming is free, and an upgrade costs the difference from the highest level so far" {
  records = [
    logged(1, "S", "A", :programmed(1)),
    logged(2, "S", "A", :programmed(1)),
    logged(3, "S", "A", :programmed(2)),
    logged(4, "S", "A", :programmed(1)),
    logged(5, "T", "A", :programmed(2)),
    logged(6, "T", "A", :programmed(3)),
  ]
  expect bill("A", records) == [
    "east new_unit 10",
    "east reprogramming 0",
    "east upgrade 5",
    "east reprogramming 0",
    "east reprogramming 0",
    "east upgrade 10",
  ]
}

test "the factory that programmed first pays, whichever log comes first" {
  records = [logged(9, "S", "A", :programmed(3)), logged(1, "S", "A", :programmed(1), "west")]
  expect bill("A", records) == ["west new_unit 10", "east upgrade 15"]
  expect bill("A", records.reversed()) == ["west new_unit 10", "east upgrade 15"]
}

test "a tie between factories goes by their names" {
  records = [logged(1, "S", "A", :programmed(1), "west"), logged(1, "S", "A", :programmed(1))]
  expect bill("A", records) == ["east new_unit 10", "west reprogramming 0"]
}

test "a replacement chip takes a license, and isn't a new unit" {
  records = [
    logged(1, "S", "A", :programmed(1)),
    logged(2, "S", "B", :replaced("A")),
    logged(each(1, 3), "S", "B", :programmed(1)),
  ]
  expect bill("A", records) == ["east new_unit 10"]
  expect bill("B", records) == ["east replacement_chip 10"]
}

test "a chip that's moved from another unit was new production when it was first programmed" {
  records = [logged(1, "T", "B", :programmed(1)), logged(2, "S", "B", :replaced("A"))]
  expect bill("B", records) == ["east new_unit 10"]
  expect bill("A", records).is_empty()
}

test "a unit's first chip is still new production if it's taken out and put back" {
  records = [
    logged(1, "S", "A", :programmed(1)),
    logged(2, "S", "B", :replaced("A")),
    logged(3, "S", "B", :programmed(1)),
    logged(4, "S", "A", :replaced("B")),
  ]
  expect bill("A", records) == ["east new_unit 10"]
  expect bill("B", records) == ["east replacement_chip 10"]
}
