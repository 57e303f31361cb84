import ./samples { logged }

fn is_flagged(records: [Record]) -> Bool { in_unit(Unit.of(History.of(records))) is not none }

fn kinds_of_a(records: [Record]) -> List<Kind> {
  in_chip("A", History.of(records)).map(found => found.kind)
}

test "a serial number on two chips is flagged, with a record of each" {
  records: List<Record> = [
    logged(1, "S", "A", :programmed(1)),
    logged(2, "S", "B", :programmed(1), "west"),
  ]
  expect in_unit(Unit.of(History.of(records)))
    == Contradiction { kind: :serial_on_two_chips, evidence: records }
}

test "scrapping a unit doesn't free its serial number" {
  expect is_flagged([logged(1, "S", "A", :scrapped), logged(2, "S", "B", :programmed(1))])
}

test "a chain of replacements explains any number of chips" {
  expect not is_flagged([
    logged(1, "S", "A", :programmed(1)),
    logged(2, "S", "A", :passed),
    logged(3, "S", "B", :programmed(1)),
    logged(4, "S", "B", :replaced("A")),
    logged(5, "S", "A", :failed),
    logged(6, "S", "C", :replaced("B")),
    logged(6, "S", "C", :passed),
  ])
}

test "replacements that fork, merge or leave a chip out explain nothing" {
  a_to_b = logged(2, "S", "B", :replaced("A"))
  expect is_flagged([a_to_b, logged(3, "S", "C", :replaced("A"))])
  expect is_flagged([a_to_b, logged(3, "S", "B", :replaced("C"))])
  expect is_flagged([a_to_b, logged(each(1, 3), "S", "C", :programmed(1))])
}

test "a replacement that's logged twice is one repair, and the first says when" {
  scans = [logged(1, "S", "B", :replaced("A")), logged(3, "S", "B", :replaced("A"), "west")]
  expect not is_flagged(scans + [logged(2, "S", "B", :passed)])
  expect is_flagged(scans + [logged(2, "S", "A", :passed)])

  // With another replacement between them, the second isn't a repeat.
  expect is_flagged(scans + [logged(2, "S", "C", :replaced("B"))])
}

test "replacements at one instant are read in line, whatever the chips are called" {
  expect not is_flagged([logged(1, "S", "B", :replaced("A")), logged(1, "S", "C", :replaced("B"))])
  expect not is_flagged([logged(1, "S", "B", :replaced("C")), logged(1, "S", "A", :replaced("B"))])
}

test "a chip that comes back at the same instant makes no line, so the chips that went in decide" {
  swaps = [logged(2, "S", "B", :replaced("A")), logged(2, "S", "A", :replaced("B"))]
  expect not is_flagged(swaps + [logged(3, "S", "B", :passed)])
  expect is_flagged(swaps + [logged(3, "S", "A", :passed)])
}

test "a replacement doesn't cover a pass by the chip that wasn't fitted" {
  a_to_b = logged(2, "S", "B", :replaced("A"))
  expect is_flagged([a_to_b, logged(1, "S", "B", :passed)])
  expect is_flagged([a_to_b, logged(each(2, 3), "S", "A", :passed)])
}

test "each kind of contradiction in a chip's history is found" {
  (made, scrap) = (logged(1, "S", "A", :programmed(1)), logged(2, "S", "A", :scrapped))
  expect kinds_of_a([made, logged(2, "T", "A", :programmed(1))]) == [:chip_with_two_serials]
  expect kinds_of_a([made, logged(2, "T", "B", :replaced("A"))]) == [:chip_with_two_serials]
  expect kinds_of_a([made, scrap, logged(3, "S", "A", :passed)]) == [:passed_after_write_off]
  expect kinds_of_a([made, scrap, logged(3, "S", "A", :programmed(1))])
    == [:programmed_after_write_off]
  expect kinds_of_a([logged(3, "S", "A", :passed)]) == [:passed_without_programming]
}

test "scrapping a chip again doesn't hide that it was programmed after the first time" {
  (scrap, made) = (logged(1, "S", "A", :scrapped), logged(2, "S", "A", :programmed(1)))
  expect in_chip("A", History.of([scrap, made, logged(3, "S", "A", :scrapped)]))
    == [Contradiction { kind: :programmed_after_write_off, evidence: [scrap, made] }]
}

test "an ordinary failure isn't a contradiction" {
  made = logged(1, "S", "A", :programmed(1))
  expect kinds_of_a([made, logged(1, "S", "A", :failed), logged(1, "S", "A", :scrapped)]).is_empty()
  expect kinds_of_a([made, logged(2, "S", "B", :replaced("A"))]).is_empty()
  expect kinds_of_a([logged(1, "S", "A", :scrapped)]).is_empty()
}
