// Which chips count as failures.
import ./history { History, Record }

// A chip is written off when its unit is scrapped, or when it's replaced. Only `written_off` earns
// credit. `revived` holds a write-off, and then the pass that shows it to be wrong.
pub type Fate = in_use | written_off | revived(Record, Record)

pub spec fn writes_off(record: Record, chip: Str) -> Bool {
  match record.event {
    :scrapped => record.chip == chip
    :replaced(removed) => removed == chip
    else => false
  }
}

// The chip passed afterward, under any serial number, or the scrapped unit did, with any chip.
pub spec fn disproves(pass: Record, write_off: Record, chip: Str) -> Bool {
  pass.event is :passed
    and pass.at >= write_off.at
    and (pass.chip == chip or (write_off.event is :scrapped and pass.serial == write_off.serial))
}

pub fn fate(chip: Str, history: History) -> Fate {
  claim (result is :in_use) == every record in history.records { not writes_off(record, chip) }
  claim if result is :written_off {
    every write_off in history.records {
      every pass in history.records {
        not (writes_off(write_off, chip) and disproves(pass, write_off, chip))
      }
    }
  }

  claim if result is :revived(write_off, pass) {
    history.records.has(write_off)
      and history.records.has(pass)
      and writes_off(write_off, chip)
      and disproves(pass, write_off, chip)
  }

  losses = history.records.filter(record => record.is_write_off_of(chip))
  if losses.is_empty() { return :in_use }

  passes = history.records.filter(record => record.event is :passed)
  last_of_chip = passes.filter(pass => pass.chip == chip).max_by(pass => pass.at)
  last_of_unit = last_by_serial(passes)
  for write_off in losses {
    if last_of_chip is some(pass) and pass.at >= write_off.at { return :revived(write_off, pass) }
    if write_off.event is :scrapped
        and last_of_unit.get(write_off.serial) is some(pass)
        and pass.at >= write_off.at {
      return :revived(write_off, pass)
    }
  }

  :written_off
}

pub fn last_by_serial(records: [Record]) -> Map<Text, Record> {
  claim every serial, last in result { last.serial == serial and records.has(last) }
  claim every record in records {
    result.get(record.serial) is some(last) and last.at >= record.at
  }

  var latest = Map<Text, Record>()
  for record in records {
    if latest.get(record.serial) is some(last) and last.at >= record.at { continue }
    latest[record.serial] = record
  }

  latest
}
