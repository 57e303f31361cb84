// The routes by which the vendor sets mistaken records aside, and auditors read what was ruled.
import error
import format
import json { Json }
import server/http { Request, Response, SignedIn }
import server/verbs { Verbs }
import ./access
import ./audits { RecordView }
import ./history { Record }
import ./state { database, State }
import ./uploads { LogEntry }

pub fn add_routes(edit router: http.Router<Text>) {
  router.with(http.Options { max_body: 1 << 20, cpu: 1s }, group => {
    group.write("POST /agreements/:agreement/rulings", make_ruling)
  })

  router.read("GET /agreements/:agreement/rulings", list_rulings)
  router.read("GET /agreements/:agreement/rulings/:id", show_ruling)
}

pub type Action = set_aside | restore

// It has each record once. `by` is "vendor", or the id of a key.
pub data Ruling { action: Action, reason: Text, records: List<Record>, at: Moment, by: Text }

const max_named = 200

type Reason = Text where 1 <= it.size <= 1_000
data NamedRecord { factory: Text, entry: format.Flat<LogEntry> }
type NamedRecords = List<NamedRecord> where 1 <= it.size <= max_named
data NewRuling is Json { action: Action, reason: Reason, records: NamedRecords }

fn make_ruling(
  caller: SignedIn<Text>,
  request: Request,
  agreement: Str,
  sent: NewRuling,
) -> Response {
  database.write(request, caller, (state, tx) => {
    access.permit_setting_aside(state, tx.user_id, tx.role, agreement)
    prices = state.terms(agreement).prices
    id = state.rulings.count_under(agreement) + 1
    records = sent.named_records()
    check_records(state, agreement, sent.action, records)
    match sent.action {
      :set_aside => state.ledger.set_aside(agreement, prices, records, id)
      :restore => state.ledger.restore(agreement, prices, records)
    }

    ruling = Ruling {
      action: sent.action,
      reason: sent.reason,
      records: Set.of(records).keys(),
      at: tx.now,
      by: tx.user_id,
    }

    state.rulings.insert((agreement, id), ruling)
    http.json_of(201, ruling_view(id, ruling))
  })
}

fn NewRuling.named_records(self) -> List<Record> {
  var records = List<Record>()
  for index, named in @records {
    records.push(named.entry.value.to_record(named.factory) catch e { fail e.in_record(index) })
  }

  records
}

table Refusal   | code: error.Sentence | message: error.Sentence {
  not_stored    | "not_stored"         | "isn't stored"
  nothing_to_do | "nothing_to_do"      | "leaves nothing to do"
}

fn Refusal.at(self, field: Str) -> error.Error {
  error.with_field(error.conflict(@message, code: @code), field)
}

fn check_records(state: State, agreement: Str, action: Action, records: [Record]) {
  standings = state.ledger.standings(agreement, records)
  for index, record in records {
    refusal: Refusal = match (action, standings.get(record)) {
      (_, none) => :not_stored
      (:set_aside, some(:set_aside)) | (:restore, some(:counted)) => :nothing_to_do
      else => continue
    }

    fail refusal.at("records[{index}]")
  }
}

data RulingView is Json {
  id: Int,
  at: Moment,
  by: Text,
  action: Action,
  reason: Text,
  records: List<RecordView>,
}

fn ruling_view(id: Int, ruling: Ruling) -> RulingView {
  Ruling { action, reason, records, at, by } = ruling
  RulingView { id, at, by, action, reason, records: records.map(it => audits.record_view(it)) }
}

fn show_ruling(caller: SignedIn<Text>, request: Request, agreement: Str, id: Int) -> RulingView {
  database.read(request, state => {
    access.permit_audit(state, caller, agreement)
    ruling_view(id, error.found(state.rulings.get((agreement, id))))
  })
}

const page_size = 50

data RulingsPage is http.Query { skip: Size = 0 }
data RulingList is Json { rulings: List<RulingView> }

fn list_rulings(
  caller: SignedIn<Text>,
  request: Request,
  agreement: Str,
  page: RulingsPage,
) -> RulingList {
  database.read(request, state => {
    access.permit_audit(state, caller, agreement)
    state.require_agreement(agreement)

    // Ids count from 1, with no gaps.
    rows = state.rulings.all().under(agreement).after((agreement, page.skip)).limit(page_size)
    RulingList { rulings: rows.map(row => ruling_view(row.key().1, row.value())) }
  })
}
