import ./samples { logged }

test "a unit's status follows its life" {
  life = [
    (logged(1, "S", "A", :programmed(1)), Status.untested, "A"),
    (logged(2, "S", "A", :failed), Status.failed, "A"),
    (logged(3, "S", "B", :replaced("A")), Status.untested, "B"),
    (logged(4, "S", "B", :passed), Status.passed, "B"),
    (logged(5, "S", "A", :failed), Status.passed, "B"),
    (logged(6, "S", "B", :scrapped), Status.scrapped, "B"),
    (logged(7, "S", "B", :programmed(1)), Status.scrapped, "B"),
    (logged(8, "S", "B", :passed), Status.passed, "B"),
  ]
  for index, (_, expected_status, chip) in life {
    so_far = Unit.of(History.of(life[..index + 1].map(step => step.0)))
    expect status(so_far) == expected_status and current_chip(so_far) == chip
  }
}
