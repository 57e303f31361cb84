// The route by which stations upload their logs.
import error
import json { Json }
import settings
import server/http { Request, Response, SignedIn }
import server/verbs { Verbs }
import ./access
import ./history { Event, Level, Record }
import ./names { Marking, usual_spelling }
import ./quotas { Quotas }
import ./state { database }
import ./terms { Prices }

// Other uploads wait while one is saved, so a long log has to come in several.
const max_records = 2_000

// How far ahead of the server's clock a station's may be. No test could come later than a scrap
// that's dated years from now, so its credit could never be lost.
const clock_tolerance = 10m

pub fn add_routes(edit router: http.Router<Text>) {
  router.with(http.Options { max_body: 2 << 20, cpu: 1s }, group => {
    group.write("POST /agreements/:agreement/logs", upload)
  })
}

pub type EventName = programmed | test_passed | test_failed | chip_replaced | scrapped

pub table event_name(event: Event) -> EventName {
  :programmed(_) => :programmed
  :passed        => :test_passed
  :failed        => :test_failed
  :replaced(_)   => :chip_replaced
  :scrapped      => :scrapped
}

type Station = Text where 1 <= it.size <= 64

pub data LogEntry {
  at: Moment,
  event: EventName,
  station: Station,
  serial: Marking,
  chip: Marking,
  level: Level?,
  old_chip: Marking?,
}

type LogEntries = List<LogEntry> where it.size <= max_records
data Upload is Json { records: LogEntries }
data Receipt is Json { added: Int, repeated: Int }

// A factory that's over its allowance may still upload, since those units exist.
fn upload(caller: SignedIn<Text>, request: Request, agreement: Str, sent: Upload) -> Response {
  database.write(request, caller, (state, tx) => {
    factory = access.logging_factory(state, tx.user_id, agreement)
    prices = state.terms(agreement).prices
    var records = List<Record>()
    for index, entry in sent.records {
      records.push(entry.to_new_record(factory, prices, tx.now) catch e { fail e.in_record(index) })
    }

    added = state.ledger.add(agreement, prices, records)
    if added > 0 {
      settings.Given<Quotas>.get().enforce(state.ledger, agreement, factory, records)
    }

    http.json_of(200, Receipt { added, repeated: records.size - added })
  })
}

pub data BadField { field: Literal, reason: error.Sentence }

pub fn BadField.in_record(self, index: Int) -> error.Error {
  error.with_field(error.bad_request(@reason, code: "bad_record"), "records[{index}].{@field}")
}

fn LogEntry.to_new_record(self, factory: Str, prices: Prices, now: Moment) -> Record {
  if @at > now + clock_tolerance { fail BadField { field: "at", reason: "is in the future" } }
  record = @to_record(factory)
  if record.event is :programmed(level) and level > prices.size {
    fail BadField { field: "level", reason: "isn't in the agreement" }
  }

  record
}

pub fn LogEntry.to_record(self, factory: Str) -> Record {
  if @level is not none and @event is not :programmed {
    fail BadField { field: "level", reason: "is only for the event programmed" }
  }

  if @old_chip is not none and @event is not :chip_replaced {
    fail BadField { field: "old_chip", reason: "is only for the event chip_replaced" }
  }

  chip = usual_spelling(@chip)
  event: Event = match @event {
    :programmed => :programmed(@level else fail BadField { field: "level", reason: "is needed" })
    :chip_replaced => :replaced(@chip_other_than(chip))
    :test_passed => :passed
    :test_failed => :failed
    :scrapped => :scrapped
  }

  Record { at: @at, event, factory, station: @station, serial: usual_spelling(@serial), chip }
}

fn LogEntry.chip_other_than(self, new_chip: Str) -> Text {
  old_chip = usual_spelling(@old_chip else fail BadField { field: "old_chip", reason: "is needed" })
  if old_chip == new_chip {
    fail BadField { field: "old_chip", reason: "can't be the new chip" }
  }

  old_chip
}
