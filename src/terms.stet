// What the vendor and a customer have agreed.
import json { Json }

// A license is priced in points, so that one allowance covers every feature level.
pub type Price = Int where 1 <= it <= 1_000_000

// The price of each feature level, starting with level 1.
pub type Prices = List<Price>
  where 1 <= it.size <= 64 and it.is_sorted(),
    "must list 1 to 64 prices, and none may be lower than the one before"

// The points that a factory may use in all. JavaScript reads a number of this size exactly.
pub type Allowance = Int where 0 <= it <= 1_000_000_000_000_000

pub type Hundredths = Decimal(2)
pub type Percent = Hundredths where 0 <= it <= 100

pub data Terms is Json { prices: Prices, failure_credit_percent: Percent }

// Once chips may have been charged at a level's price, it's kept for good. Levels may be added.
pub fn Terms.keeps_prices_of(self, earlier: Terms) -> Bool {
  @prices.size >= earlier.prices.size and @prices[..earlier.prices.size] == earlier.prices
}
