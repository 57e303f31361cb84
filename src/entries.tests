// Short ways to write the entries of a station's log, as they're sent to the server. Each `time` is
// a time of day on 2026-12-01 in Shenzhen, such as "09:00", which is months before a scene starts.
import format
import json { Json }

// Its fields take any value, so that a test can send a bad one.
pub data Entry is Json {
  at: Text,
  station: Text = "one",
  serial: Text = "S",
  chip: Text,
  event: Text,
  level: Int? = none,
  old_chip: Text? = none,
}

pub fn entry(time: Str, chip: Str, event: Str) -> Entry {
  Entry { at: "2026-12-01T{time}:00+08:00", chip, event }
}

pub fn programmed(time: Str, chip: Str, level: Int = 1) -> Entry {
  Entry { ..entry(time, chip, "programmed"), level }
}

pub fn replaced(time: Str, old_chip: Str, new_chip: Str) -> Entry {
  Entry { ..entry(time, new_chip, "chip_replaced"), old_chip }
}

pub fn passed(time: Str, chip: Str) -> Entry { entry(time, chip, "test_passed") }

pub fn failed(time: Str, chip: Str) -> Entry { entry(time, chip, "test_failed") }

pub fn scrapped(time: Str, chip: Str) -> Entry { entry(time, chip, "scrapped") }

pub fn Entry.under(self, serial: Str) -> Entry { Entry { ..self, serial } }

data NamedEntry is Json { factory: Text, entry: format.Flat<Entry> }

// The JSON by which a ruling names the entry.
pub fn of_factory(factory: Str, logged: Entry) -> Text {
  json.encode(NamedEntry { factory, entry: format.Flat(logged) })
}
