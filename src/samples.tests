// Short ways to write records in tests.
import ./history { Event, Record }
import ./terms { Prices }

pub const sample_prices: Prices = [10, 15, 25]

pub fn logged(minute: u8, serial: Str, chip: Str, event: Event, factory: Str = "east") -> Record {
  Record { at: Moment.epoch() + 1m * Int(minute), event, factory, station: "one", serial, chip }
}
