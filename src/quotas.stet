// How much one factory may store. An upload that goes over is refused whole.
import error
import settings
import ./history { Record }
import ./history_ids { HistoryId }
import ./ledger { Ledger }

// A history is always read whole. Without this limit, a factory could make one too large for any
// request's memory, and so keep the auditor from listing contradictions. It also limits how many
// scraps one pass can disprove, which all have to be counted again in one change.
//
// It's for each factory's own records, so that none can fill a history and keep another's out.
const max_history = 10_000

// `factory_records` keeps one factory from filling the server's memory.
pub data Quotas { factory_records: Int, history_records: Int }

pub fn from_settings() -> Quotas {
  factory_records = settings.int("MAX_FACTORY_RECORDS", min: 1) else 10_000_000
  Quotas { factory_records, history_records: max_history }
}

// The records of the upload are already in the ledger, and failing takes them out again.
pub fn Quotas.enforce(self, ledger: Ledger, agreement: Str, factory: Str, upload: [Record]) {
  if ledger.account(agreement, factory).records > @factory_records {
    fail error.conflict(
      "this factory has stored as many records as it may",
      code: "too_many_records",
    )
  }

  var long_serials = Set.of(upload.map(record => record.serial))
  var long_chips = history.chips_named_in(upload)
  long_serials.retain(serial => @overuses(ledger, factory, HistoryId.of_unit(agreement, serial)))
  long_chips.retain(chip => @overuses(ledger, factory, HistoryId.of_chip(agreement, chip)))
  for index, record in upload {
    field = field_among(record, long_serials, long_chips) else continue
    refusal = error.conflict("is in too many records", code: "history_too_long")
    fail error.with_field(refusal, "records[{index}].{field}")
  }
}

// Records that are set aside count too. The first test only saves reading a history that's short.
fn Quotas.overuses(self, ledger: Ledger, factory: Str, id: HistoryId) -> Bool {
  if ledger.count_naming(id) <= @history_records { return false }
  counted = ledger.history(id).records.count(it => it.factory == factory and id.is_named_by(it))
  set_aside = ledger.asides_of(id).count(it => it.record.factory == factory)
  counted + set_aside > @history_records
}

fn field_among(record: Record, serials: Set<Text>, chips: Set<Text>) -> Text? {
  if serials.has(record.serial) { return "serial" }
  if chips.has(record.chip) { return "chip" }
  if chips.has(try record.removed_chip()) { "old_chip" } else { none }
}
