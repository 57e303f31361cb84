// What a factory has done and been charged for, with one chip or with all of them.
import json { Json }
import ./charges { Charge }
import ./failures
import ./history { History }
import ./terms { Prices }

pub data Counts is Json {
  new_units: Size = 0,
  replacement_chips: Size = 0,
  reprogrammings: Size = 0,
  upgrades: Size = 0,
  charged_points: Size = 0,
  failed_chips: Size = 0,
  failed_points: Size = 0,  // the part of `charged_points` that went on chips that failed
}

pub fn Counts.plus(self, other: Counts) -> Counts { @combined(other, (own, more) => own + more) }

// `part` has to have been added earlier.
pub fn Counts.minus(self, part: Counts) -> Counts { @combined(part, (own, less) => own - less) }

// The same counts, with each license as a replacement chip, or else each as a new unit.
pub fn Counts.reclassified(self, is_replacement: Bool) -> Counts {
  licenses = @new_units + @replacement_chips
  if is_replacement {
    Counts { ..self, new_units: 0, replacement_chips: licenses }
  } else {
    Counts { ..self, new_units: licenses, replacement_chips: 0 }
  }
}

fn Counts.combined(self, other: Counts, combine: fn(Size, Size) -> Int) -> Counts {
  Counts {
    new_units: combine(@new_units, other.new_units),
    replacement_chips: combine(@replacement_chips, other.replacement_chips),
    reprogrammings: combine(@reprogrammings, other.reprogrammings),
    upgrades: combine(@upgrades, other.upgrades),
    charged_points: combine(@charged_points, other.charged_points),
    failed_chips: combine(@failed_chips, other.failed_chips),
    failed_points: combine(@failed_points, other.failed_points),
  }
}

// Returns what this chip adds to the counts of each factory that has programmed it. If it
// failed, each of them may be credited with what it paid.
pub fn by_factory(
  chip: Str,
  history: History,
  prices: Prices,
  is_replacement: Bool,
) -> Map<Text, Counts> {
  claim every factory: Text {
    (result.get(factory)?.charged_points else 0)
      == owed_by(factory, charges.for_chip(chip, history, prices, is_replacement))
  }

  claim every _, share in result {
    share.failed_points
      == if failures.fate(chip, history) is :written_off { share.charged_points } else { 0 }
  }

  has_failed = failures.fate(chip, history) is :written_off
  bill = charges.for_chip(chip, history, prices, is_replacement)
  var shares = Map<Text, Counts>()
  for done, charge in bill {
    invariant every factory: Text {
      (shares.get(factory)?.charged_points else 0) == owed_by(factory, bill[..done])
    }

    invariant every _, share in shares {
      share.failed_points == if has_failed { share.charged_points } else { 0 }
    }

    edit share = shares.get_or_insert(charge.record.factory, Counts {})
    share.charged_points += charge.points
    match charge.work {
      :new_unit => share.new_units += 1
      :replacement_chip => share.replacement_chips += 1
      :reprogramming => share.reprogrammings += 1
      :upgrade => share.upgrades += 1
    }

    if has_failed {
      share.failed_points += charge.points
      if charge.work.takes_license() { share.failed_chips += 1 }
    }
  }

  shares
}

spec fn owed_by(factory: Str, bill: [Charge]) -> Int {
  bill.sum(charge => if charge.record.factory == factory { charge.points } else { 0 })
}
