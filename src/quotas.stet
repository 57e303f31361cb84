// How much one factory may store. An upload that goes over is refused whole.
import error
import settings
import ./history { Record }
import ./ledger { Ledger }

// A history is always read whole. Without this limit, a factory could make one too large for any
// request's memory, and so keep the auditor from listing contradictions. It also limits how many
// scraps one pass can disprove, which all have to be counted again in one change.
const max_history = 10_000

// `factory_records` keeps one factory from filling the server's memory.
pub data Quotas { factory_records: Int, history_records: Int }

pub fn from_settings() -> Quotas {
  factory_records = settings.int("MAX_FACTORY_RECORDS", min: 1) else 10_000_000
  Quotas { factory_records, history_records: max_history }
}

// The records of the upload are already in the ledger, and failing takes them out again.
pub fn Quotas.enforce(self, ledger: Ledger, agreement: Str, factory: Str, upload: [Record]) {
  if ledger.account(agreement, factory).records > @factory_records {
    fail error.conflict(
      "this factory has stored as many records as it may",
      code: "too_many_records",
    )
  }

  for index, record in upload {
    field = @overused_field(ledger, agreement, record) else continue
    refusal = error.conflict("is in too many records", code: "history_too_long")
    fail error.with_field(refusal, "records[{index}].{field}")
  }
}

fn Quotas.overused_field(self, ledger: Ledger, agreement: Str, record: Record) -> Text? {
  if ledger.count_naming_serial(agreement, record.serial) > @history_records { return "serial" }
  if ledger.count_naming_chip(agreement, record.chip) > @history_records { return "chip" }
  old_chip = try record.removed_chip()
  if ledger.count_naming_chip(agreement, old_chip) > @history_records { "old_chip" } else { none }
}
