// How much of its allowance a factory has left.
import ./counts { Counts }
import ./terms { Allowance, Percent, Price }

// A Percent's `units` are hundredths of a percent.
const units_in_whole = 10_000

pub fn credit(counts: Counts, percent: Percent) -> Size {
  claim result <= counts.failed_points
  claim result * 100 * 100 <= counts.charged_points * percent.units

  // No credit is held back that the agreement allows.
  claim result == counts.failed_points
    or (result + 1) * 100 * 100 > counts.charged_points * percent.units

  limit = i128(counts.charged_points) * percent.units / units_in_whole
  min(counts.failed_points, Int(limit))
}

// This is negative if the factory has built more than it was allowed.
pub fn remaining(allowance: Allowance, counts: Counts, percent: Percent) -> Int {
  claim result == allowance - counts.charged_points + credit(counts, percent)

  allowance - (counts.charged_points - credit(counts, percent))
}

// How many more units the factory may build at this price. It doesn't count on any credit that
// building them would free.
pub fn may_build(allowance: Allowance, counts: Counts, percent: Percent, price: Price) -> Size {
  claim result == 0 or result * price <= remaining(allowance, counts, percent)
  claim (result + 1) * price > remaining(allowance, counts, percent)

  max(remaining(allowance, counts, percent), 0) / price
}

// A factory that builds no more than it was told, at any one level, stays within its allowance,
// however many of those units fail.
pub proof fn building_as_told_never_overruns(
  allowance: Allowance,
  percent: Percent,
  price: Price,
  built: Size,
  before: Counts,
  after: Counts,
) {
  require 1 <= built <= may_build(allowance, before, percent, price)
  require after.charged_points == before.charged_points + built * price
  require after.failed_points >= before.failed_points
  claim remaining(allowance, after, percent) >= 0
}
