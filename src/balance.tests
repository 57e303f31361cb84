fn used(charged_points: Size, failed_points: Size) -> Counts {
  Counts { charged_points, failed_points }
}

test "failures are credited up to the percentage, rounded down" {
  expect credit(used(1000, 20), 2.5) == 20
  expect credit(used(1000, 30), 2.5) == 25
  expect credit(used(999, 30), 2.5) == 24
  expect credit(used(1000, 30), 0) == 0
  expect credit(used(1000, 1000), 100) == 1000
}

test "the largest counts don't overflow" { expect credit(used(1 << 56, 1 << 56), 50) == 1 << 55 }

test "a factory may build only whole units, and none once it's over its allowance" {
  expect may_build(100, used(80, 10), 10, 10) == 2
  expect may_build(100, used(80, 0), 10, 10) == 2
  expect may_build(100, used(80, 0), 10, 25) == 0
  expect remaining(100, used(130, 0), 10) == -30 and may_build(100, used(130, 0), 10, 10) == 0
}
