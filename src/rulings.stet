// The routes by which the vendor sets mistaken records aside, and auditors settle contradictions.
import error
import format
import json { Json }
import server/http { Request, Response, SignedIn }
import server/store
import server/verbs { Verbs }
import ./access
import ./audits { RecordView }
import ./history { Record }
import ./ledger { HistoryKey, HistoryState, Ledger, Standing, Subject, Version }
import ./names { Marking, usual_spelling }
import ./state { database, State }
import ./uploads { LogEntry }

pub fn add_routes(edit router: http.Router<Text>) {
  router.with(http.Options { max_body: 1 << 20, cpu: 1s }, group => {
    group.write("POST /agreements/:agreement/rulings", make_ruling)
  })

  router.read("GET /agreements/:agreement/rulings", list_rulings)
  router.read("GET /agreements/:agreement/rulings/:id", show_ruling)
}

pub type Action = set_aside | restore | settle | reopen

pub data NamedHistory { subject: Subject, id: Text, version: Text }

// Its action says which of the two lists it has, and nothing is in that twice. `by` is "vendor", or
// the id of a key.
pub data Ruling {
  action: Action,
  reason: Text,
  records: List<Record> = [],
  histories: List<NamedHistory> = [],
  at: Moment,
  by: Text,
}

pub data RulingIndexes { history: store.Index<HistoryKey> }

pub RulingIndexes is store.Indexes<(Text, Int), Ruling> {
  fn add_keys(edit self, key: (Text, Int), ruling: Ruling) {
    for named in ruling.histories { @history.add(named.key(key.0)) }
  }
}

fn NamedHistory.key(self, agreement: Str) -> HistoryKey { (agreement, @subject.name, @id) }

// The id of the last `settle` or `reopen` that named the history.
pub fn last_naming(state: State, key: HistoryKey) -> Int? {
  state.rulings.all_with_key(it => it.history, key).reversed().limit(1).keys().first()?.1
}

const max_named = 200

type Reason = Text where 1 <= it.size <= 1_000
data RecordEntry { factory: Text, entry: format.Flat<LogEntry> }
type RecordEntries = List<RecordEntry> where 1 <= it.size <= max_named
data HistoryEntry { serial: Marking?, chip: Marking?, version: Text }
type HistoryEntries = List<HistoryEntry> where 1 <= it.size <= max_named

data NewRuling is Json {
  action: Action,
  reason: Reason,
  records: RecordEntries?,
  histories: HistoryEntries?,
}

fn make_ruling(
  caller: SignedIn<Text>,
  request: Request,
  agreement: Str,
  sent: NewRuling,
) -> Response {
  database.write(request, caller, (state, tx) => {
    access.permit_ruling(state, tx.user_id, tx.role, agreement, sent.action)
    prices = state.terms(agreement).prices
    id = state.rulings.count_under(agreement) + 1
    var ruling = Ruling { action: sent.action, reason: sent.reason, at: tx.now, by: tx.user_id }
    match sent.action {
      :set_aside => {
        ruling.records = checked_records(state.ledger, agreement, sent.named_records(), :set_aside)
        state.ledger.set_aside(agreement, prices, ruling.records, id)
      }
      :restore => {
        ruling.records = checked_records(state.ledger, agreement, sent.named_records(), :counted)
        state.ledger.restore(agreement, prices, ruling.records)
      }
      :settle => {
        versions = checked_histories(state.ledger, agreement, sent.named_histories(), :settled)
        for named, version in versions { state.ledger.settle(named.key(agreement), version) }
        ruling.histories = versions.keys()
      }
      :reopen => {
        ruling.histories =
          checked_histories(state.ledger, agreement, sent.named_histories(), :open).keys()
        for named in ruling.histories { state.ledger.reopen(named.key(agreement)) }
      }
    }

    state.rulings.insert((agreement, id), ruling)
    http.json_of(201, ruling_view(id, ruling))
  })
}

fn NewRuling.named_records(self) -> List<Record> {
  if @histories is not none { fail bad_field("histories", "is only for settle and reopen") }
  var records = List<Record>()
  for index, named in error.check_field("records", @records, "is needed") {
    records.push(named.entry.value.to_record(named.factory) catch e { fail e.in_record(index) })
  }

  records
}

fn NewRuling.named_histories(self) -> List<NamedHistory> {
  if @records is not none {
    fail bad_field("records", "is only for set_aside and restore")
  }

  var histories = List<NamedHistory>()
  for index, named in error.check_field("histories", @histories, "is needed") {
    (subject, id) = match (named.serial, named.chip) {
      (some(serial), none) => (Subject.unit, usual_spelling(serial))
      (none, some(chip)) => (Subject.chip, usual_spelling(chip))
      else => fail bad_field("histories[{index}]", "needs a serial or a chip, and not both")
    }

    histories.push(NamedHistory { subject, id, version: named.version })
  }

  histories
}

fn bad_field(field: Str, reason: error.Sentence) -> error.Error {
  error.with_field(error.bad_request(reason), field)
}

table Refusal     | code: error.Sentence | message: error.Sentence {
  not_stored      | "not_stored"         | "isn't stored"
  history_changed | "history_changed"    | "isn't at that version"
  nothing_to_do   | "nothing_to_do"      | "leaves nothing to do"
}

fn Refusal.at(self, field: Str) -> error.Error {
  error.with_field(error.conflict(@message, code: @code), field)
}

// Fails unless each record is stored, and doesn't yet stand as it's wanted to. Returns each once.
fn checked_records(
  ledger: Ledger,
  agreement: Str,
  records: [Record],
  wanted: Standing,
) -> List<Record> {
  standings = ledger.standings(agreement, records)
  for index, record in records {
    field = "records[{index}]"
    standing = standings.get(record) else fail Refusal.not_stored.at(field)
    if standing == wanted { fail Refusal.nothing_to_do.at(field) }
  }

  Set.of(records).keys()
}

// Fails unless each history is at the version that's named, and has contradictions that aren't yet
// in the state that's wanted. Returns each once, with that version.
fn checked_histories(
  ledger: Ledger,
  agreement: Str,
  histories: [NamedHistory],
  wanted: HistoryState,
) -> Map<NamedHistory, Version> {
  var versions = Map<NamedHistory, Version>()
  for index, named in histories {
    if versions.has(named) { continue }
    field = "histories[{index}]"
    version = ledger.current_version(agreement, named.subject, named.id)
    if version.records == 0 { fail Refusal.not_stored.at(field) }
    if version.token() != named.version { fail Refusal.history_changed.at(field) }
    now = ledger.state_of(named.key(agreement))
    if now is none or now == wanted { fail Refusal.nothing_to_do.at(field) }
    versions[named] = version
  }

  versions
}

data HistoryView { serial: Text? = none, chip: Text? = none, version: Text }

data RulingView is Json {
  id: Int,
  at: Moment,
  by: Text,
  action: Action,
  reason: Text,
  records: List<RecordView>? = none,
  histories: List<HistoryView>? = none,
}

fn ruling_view(id: Int, ruling: Ruling) -> RulingView {
  var view = RulingView {
    id,
    at: ruling.at,
    by: ruling.by,
    action: ruling.action,
    reason: ruling.reason,
  }

  match ruling.action {
    :set_aside | :restore => view.records = ruling.records.map(it => audits.record_view(it))
    :settle | :reopen => view.histories = ruling.histories.map(history_view)
  }

  view
}

fn history_view(named: NamedHistory) -> HistoryView {
  match named.subject {
    :unit => HistoryView { serial: named.id, version: named.version }
    :chip => HistoryView { chip: named.id, version: named.version }
  }
}

fn show_ruling(caller: SignedIn<Text>, request: Request, agreement: Str, id: Int) -> RulingView {
  database.read(request, state => {
    access.permit_audit(state, caller, agreement)
    ruling_view(id, error.found(state.rulings.get((agreement, id))))
  })
}

const page_size = 50

data RulingsPage is http.Query { skip: Size = 0 }
data RulingList is Json { rulings: List<RulingView> }

fn list_rulings(
  caller: SignedIn<Text>,
  request: Request,
  agreement: Str,
  page: RulingsPage,
) -> RulingList {
  database.read(request, state => {
    access.permit_audit(state, caller, agreement)
    state.require_agreement(agreement)

    // Ids count from 1, with no gaps.
    rows = state.rulings.all().under(agreement).after((agreement, page.skip)).limit(page_size)
    RulingList { rulings: rows.map(row => ruling_view(row.key().1, row.value())) }
  })
}
