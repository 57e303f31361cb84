// How a record is shown, in a history, as evidence or in a ruling.
import ./charges { Charge, Work }
import ./history { Record }
import ./uploads { EventName }

// `work` and `points` are for a programming in a history, and aren't repeated in evidence. A record
// that's set aside has that ruling's id in their place.
pub data RecordView {
  at: Moment,
  event: EventName,
  factory: Text,
  station: Text,
  serial: Text,
  chip: Text,
  level: Int?,
  old_chip: Text?,
  work: Work?,
  points: Int?,
  set_aside: Int?,
}

pub fn record_view(record: Record, charge: Charge? = none, set_aside: Int? = none) -> RecordView {
  RecordView {
    at: record.at,
    event: uploads.event_name(record.event),
    factory: record.factory,
    station: record.station,
    serial: record.serial,
    chip: record.chip,
    level: if record.event is :programmed(level) { Int(level) } else { none },
    old_chip: record.removed_chip(),
    work: charge?.work,
    points: charge?.points,
    set_aside,
  }
}
