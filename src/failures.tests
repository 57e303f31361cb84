import ./samples { logged }

fn fate_of_a(records: [Record]) -> Fate { fate("A", History.of(records)) }

test "a failed test earns nothing until the chip is scrapped or replaced" {
  failed = logged(1, "S", "A", :failed)
  expect fate_of_a([failed]) is :in_use
  expect fate_of_a([failed, logged(2, "S", "A", :scrapped)]) is :written_off
  expect fate_of_a([failed, logged(2, "S", "B", :replaced("A"))]) is :written_off
}

test "a pass before the scrap doesn't matter, and one at the same time or later does" {
  scrap = logged(5, "S", "A", :scrapped)
  expect fate_of_a([scrap, logged(4, "S", "A", :passed)]) is :written_off
  pass = logged(each(5, 6), "S", "A", :passed, "west")
  expect fate_of_a([pass, scrap]) == :revived(scrap, pass)
}

test "neither a new serial number nor a new chip hides a scrapped unit's pass" {
  scrap = logged(1, "S", "A", :scrapped)
  expect fate_of_a([scrap, logged(2, "T", "A", :passed)]) is :revived(_, _)
  expect fate_of_a([scrap, logged(2, "S", "B", :passed)]) is :revived(_, _)
  expect fate_of_a([scrap, logged(2, "T", "B", :passed)]) is :written_off
}

test "a replaced chip keeps its credit when the repaired unit passes, but not when it does itself" {
  repair = [logged(1, "S", "B", :replaced("A")), logged(2, "S", "B", :passed)]
  expect fate_of_a(repair[..]) is :written_off
  expect fate_of_a([repair[0], logged(3, "T", "A", :passed)]) is :revived(_, _)
}

test "scrapping a unit again doesn't bring its credit back" {
  (scrap, pass) = (logged(1, "S", "A", :scrapped), logged(2, "S", "A", :passed))
  expect fate_of_a([scrap, pass, logged(3, "S", "A", :scrapped)]) == :revived(scrap, pass)
}
