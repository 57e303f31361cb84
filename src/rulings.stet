// The routes by which the vendor sets mistaken records aside, and auditors settle contradictions.
import error
import format
import json { Json }
import server/http { Request, Response, SignedIn }
import server/saved_state { Tx }
import server/store
import server/verbs { Verbs }
import ./access
import ./history { Record }
import ./history_ids { HistoryId, HistoryKey, Subject }
import ./ledger { Ledger, Version }
import ./names { Marking, usual_spelling }
import ./record_views { RecordView, record_view }
import ./state { database, State }
import ./uploads { LogEntry }

pub fn add_routes(edit router: http.Router<Text>) {
  router.with(http.Options { max_body: 1 << 20, cpu: 1s }, group => {
    group.write("POST /agreements/:agreement/rulings", make_ruling)
  })

  router.read("GET /agreements/:agreement/rulings", list_rulings)
  router.read("GET /agreements/:agreement/rulings/:id", show_ruling)
}

pub type Action = set_aside | restore | settle | reopen

pub data NamedHistory { subject: Subject, id: Text, version: Text }

// Its action says which of the two lists it has, and nothing is in that twice. `by` is "vendor", or
// the id of a key.
pub data Ruling {
  action: Action,
  reason: Text,
  records: List<Record>,
  histories: List<NamedHistory>,
  at: Moment,
  by: Text,
}

pub data RulingIndexes { history: store.Index<HistoryKey> }

pub RulingIndexes is store.Indexes<(Text, Int), Ruling> {
  fn add_keys(edit self, key: (Text, Int), ruling: Ruling) {
    for named in ruling.histories { @history.add(named.id_in(key.0).key()) }
  }
}

fn NamedHistory.id_in(self, agreement: Str) -> HistoryId {
  HistoryId { agreement, subject: @subject, marking: @id }
}

// The id of the last `settle` or `reopen` that named the history.
pub fn last_naming(state: State, id: HistoryId) -> Int? {
  state.rulings.all_with_key(it => it.history, id.key()).reversed().limit(1).keys().first()?.1
}

const max_named = 200

type Reason = Text where 1 <= it.size <= 1_000
data RecordEntry { factory: Text, entry: format.Flat<LogEntry> }
type RecordEntries = List<RecordEntry> where 1 <= it.size <= max_named
data HistoryEntry { serial: Marking?, chip: Marking?, version: Text }
type HistoryEntries = List<HistoryEntry> where 1 <= it.size <= max_named

data NewRuling is Json {
  action: Action,
  reason: Reason,
  records: RecordEntries?,
  histories: HistoryEntries?,
}

// The proof of `State.rules` needs each action to have a write of its own, and each ruling to be
// saved before it takes effect.
fn make_ruling(
  caller: SignedIn<Text>,
  request: Request,
  agreement: Str,
  sent: NewRuling,
) -> Response {
  match sent.action {
    :set_aside => database.write(request, caller, (state, tx) => {
      Accepted { id, ruling, .. } = accept(edit state, tx, agreement, sent)
      state.ledger.set_aside(agreement, state.terms(agreement).prices, ruling.records, id)
      http.json_of(201, ruling_view(id, ruling))
    })
    :restore => database.write(request, caller, (state, tx) => {
      Accepted { id, ruling, .. } = accept(edit state, tx, agreement, sent)
      state.ledger.restore(agreement, state.terms(agreement).prices, ruling.records)
      http.json_of(201, ruling_view(id, ruling))
    })
    :settle => database.write(request, caller, (state, tx) => {
      Accepted { id, ruling, versions } = accept(edit state, tx, agreement, sent)
      for named, version in versions { state.ledger.settle(named.id_in(agreement), version) }
      http.json_of(201, ruling_view(id, ruling))
    })
    :reopen => database.write(request, caller, (state, tx) => {
      Accepted { id, ruling, .. } = accept(edit state, tx, agreement, sent)
      for named in ruling.histories { state.ledger.reopen(named.id_in(agreement)) }
      http.json_of(201, ruling_view(id, ruling))
    })
  }
}

data Accepted { id: Int, ruling: Ruling, versions: Map<NamedHistory, Version> }

// Saves the ruling, unless it has to be refused.
fn accept(edit state: State, tx: Tx, agreement: Str, sent: NewRuling) -> Accepted {
  claim if succeeds {
    state.rulings.differs_only_at(old state.rulings, (agreement, result.id))
      and (old state).rulings.row((agreement, result.id)) is none
      and state.rulings.row((agreement, result.id))?.by == tx.user_id
      and state.rulings.size() > (old state).rulings.size()
      and state.ruled_agreement == agreement
      and access.may_rule(state, tx.user_id, tx.role, agreement, sent.action)
  }

  action = sent.action
  access.permit_ruling(state, tx.user_id, tx.role, agreement, action)
  state.require_agreement(agreement)
  var records = List<Record>(), versions = Map<NamedHistory, Version>()
  match action {
    :set_aside | :restore =>
      records = checked_records(state.ledger, agreement, action, sent.named_records())
    :settle | :reopen =>
      versions = checked_histories(state.ledger, agreement, action, sent.named_histories())
  }

  id = state.rulings.count_under(agreement) + 1
  ruling = Ruling {
    action,
    reason: sent.reason,
    records,
    histories: versions.keys(),
    at: tx.now,
    by: tx.user_id,
  }

  state.rulings.insert((agreement, id), ruling)
  state.ruled_agreement = agreement
  Accepted { id, ruling, versions }
}

fn NewRuling.named_records(self) -> List<Record> {
  if @histories is not none { fail bad_field("histories", "is only for settle and reopen") }
  var records = List<Record>()
  for index, named in error.check_field("records", @records, "is needed") {
    records.push(named.entry.value.to_record(named.factory) catch e { fail e.in_record(index) })
  }

  records
}

fn NewRuling.named_histories(self) -> List<NamedHistory> {
  if @records is not none {
    fail bad_field("records", "is only for set_aside and restore")
  }

  var histories = List<NamedHistory>()
  for index, named in error.check_field("histories", @histories, "is needed") {
    (subject, id) = match (named.serial, named.chip) {
      (some(serial), none) => (Subject.unit, usual_spelling(serial))
      (none, some(chip)) => (Subject.chip, usual_spelling(chip))
      else => fail bad_field("histories[{index}]", "needs a serial or a chip, and not both")
    }

    histories.push(NamedHistory { subject, id, version: named.version })
  }

  histories
}

fn bad_field(field: Str, reason: error.Sentence) -> error.Error {
  error.with_field(error.bad_request(reason), field)
}

table Refusal     | code: error.Sentence | message: error.Sentence {
  not_stored      | "not_stored"         | "isn't stored"
  history_changed | "history_changed"    | "isn't at that version"
  nothing_to_do   | "nothing_to_do"      | "leaves nothing to do"
}

fn Refusal.at(self, field: Str) -> error.Error {
  error.with_field(error.conflict(@message, code: @code), field)
}

// Fails unless each record is stored, and isn't already as the action asks. Returns each once.
fn checked_records(
  ledger: Ledger,
  agreement: Str,
  action: Action,
  records: [Record],
) -> List<Record> {
  keys = ledger.keys_of(agreement, records)
  for index, record in records {
    field = "records[{index}]"
    key = keys.get(record) else fail Refusal.not_stored.at(field)
    if ledger.asides.has(key) == (action is :set_aside) { fail Refusal.nothing_to_do.at(field) }
  }

  Set.of(records).keys()
}

// Fails unless each history is at the version that's named, and has contradictions that aren't
// already as the action asks. Returns each once, with that version.
fn checked_histories(
  ledger: Ledger,
  agreement: Str,
  action: Action,
  histories: [NamedHistory],
) -> Map<NamedHistory, Version> {
  var versions = Map<NamedHistory, Version>()
  for index, named in histories {
    if versions.has(named) { continue }
    field = "histories[{index}]"
    version = ledger.current_version(named.id_in(agreement))
    if version.records == 0 { fail Refusal.not_stored.at(field) }
    if version.token() != named.version { fail Refusal.history_changed.at(field) }
    now = ledger.state_of(named.id_in(agreement))
    if now is none or (now == :settled) == (action is :settle) {
      fail Refusal.nothing_to_do.at(field)
    }

    versions[named] = version
  }

  versions
}

data NamedHistoryView { serial: Text? = none, chip: Text? = none, version: Text }

data RulingView is Json {
  id: Int,
  at: Moment,
  by: Text,
  action: Action,
  reason: Text,
  records: List<RecordView>? = none,
  histories: List<NamedHistoryView>? = none,
}

fn ruling_view(id: Int, ruling: Ruling) -> RulingView {
  var view = RulingView {
    id,
    at: ruling.at,
    by: ruling.by,
    action: ruling.action,
    reason: ruling.reason,
  }

  match ruling.action {
    :set_aside | :restore => view.records = ruling.records.map(it => record_view(it))
    :settle | :reopen => view.histories = ruling.histories.map(named_history_view)
  }

  view
}

fn named_history_view(named: NamedHistory) -> NamedHistoryView {
  match named.subject {
    :unit => NamedHistoryView { serial: named.id, version: named.version }
    :chip => NamedHistoryView { chip: named.id, version: named.version }
  }
}

fn show_ruling(caller: SignedIn<Text>, request: Request, agreement: Str, id: Int) -> RulingView {
  database.read(request, state => {
    access.permit_audit(state, caller, agreement)
    ruling_view(id, error.found(state.rulings.get((agreement, id))))
  })
}

const rulings_per_page = 50

data RulingsQuery is http.Query { skip: Size = 0 }
data RulingList is Json { rulings: List<RulingView> }

fn list_rulings(
  caller: SignedIn<Text>,
  request: Request,
  agreement: Str,
  query: RulingsQuery,
) -> RulingList {
  database.read(request, state => {
    access.permit_audit(state, caller, agreement)
    state.require_agreement(agreement)

    // Ids count from 1, with no gaps.
    rows =
      state.rulings.all().under(agreement).after((agreement, query.skip)).limit(rulings_per_page)
    RulingList { rulings: rows.map(row => ruling_view(row.key().1, row.value())) }
  })
}
