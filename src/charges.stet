// What each programming of a chip costs, and whether it was new production or rework.
import ./history { History, Record }
import ./terms { Prices }

// A chip's first programming is a `new_unit`, or a `replacement_chip` if that unit had already used
// a license on another. Only those two take a license.
pub type Work = new_unit | replacement_chip | reprogramming | upgrade

pub fn Work.takes_license(self) -> Bool { self is :new_unit | :replacement_chip }

// The record's factory pays the points.
pub data Charge { record: Record, work: Work, points: Int }

pub spec fn programs(record: Record, chip: Str) -> Bool {
  record.chip == chip and record.event is :programmed(_)
}

spec fn list_price(record: Record, prices: [Int]) -> Int {
  if record.event is :programmed(level) { prices.get(level - 1) else 0 } else { 0 }
}

// Returns a charge for each time that the chip was programmed, in order. Whether it's a replacement
// depends on its unit's other chips, so its own history can't say.
pub fn for_chip(chip: Str, history: History, prices: Prices, is_replacement: Bool) -> List<Charge> {
  claim result.map(charge => charge.record)
    == history.records.filter(record => programs(record, chip))

  // Only the first programming takes a license.
  claim every i, charge in result { charge.work.takes_license() == (i == 0) }

  // Each pays what its level costs beyond all that was paid before, if anything.
  claim every i, charge in result {
    charge.points == max(list_price(charge.record, prices) - result[..i].sum(it => it.points), 0)
  }

  // So however often it's programmed, a chip costs just what its dearest level does.
  claim every charge in result {
    list_price(charge.record, prices) <= result.sum(it => it.points)
  }

  claim result.is_empty() or any charge in result {
    list_price(charge.record, prices) == result.sum(it => it.points)
  }

  var charges = List<Charge>(), paid = 0, top_level = 0
  for record in history.records {
    if record.chip != chip { continue }
    :programmed(level) = record.event else continue
    work: Work = if charges.is_empty() {
      if is_replacement { :replacement_chip } else { :new_unit }
    } else if level > top_level {
      :upgrade
    } else {
      :reprogramming
    }

    points = max(prices[level - 1] - paid, 0)
    charges.push(Charge { record, work, points })
    paid += points
    top_level = max(top_level, level)
  }

  charges
}

// Returns the serial number that the chip was first programmed for, if a replacement fitted it to
// that unit. A chip may be programmed before it's fitted or after, so that time doesn't matter.
pub fn spare_for(chip: Str, history: History) -> Text? {
  first = try history.records.first_where(it => it.is_programming_of(chip))
  was_fitted = history.records.any(it => it.is_fitting_of(chip) and it.serial == first.serial)
  if was_fitted { first.serial } else { none }
}
