// The route that lists the contradictory histories for auditors.
import json { Json }
import server/http { Request, SignedIn }
import server/store
import server/verbs { Verbs }
import ./access
import ./contradictions { Kind }
import ./history_ids { HistoryId, HistoryKey, Subject }
import ./history_views { HistoryView, first_page, records_needed }
import ./ledger { Ledger }
import ./paging { PageSize, max_records_read }
import ./state { database, State }

pub fn add_routes(edit router: http.Router<Text>) {
  router.read("GET /agreements/:agreement/contradictions", list_contradictions)
}

type StateFilter = open | settled | all

data ListQuery is http.Query {
  from: Text = "",
  limit: PageSize = 50,
  state: StateFilter = :open,
  kind: Kind? = none,
  factory: Text? = none,
}

// Whether a history that's flagged passes the filters.
fn ListQuery.keeps(self, ledger: Ledger, id: HistoryId) -> Bool {
  is_settled = ledger.settlements.has(id.key())
  if @state == (if is_settled { :open } else { :settled }) { return false }
  if @kind is some(kind) and not ledger.current_version(id).kinds.has(kind) { return false }
  factory = @factory else return true
  ledger.history(id).records.any(record => record.factory == factory)
}

data HistoryList is Json { histories: List<HistoryView>, next: Text? }

// Returns the histories that belong on the page, and the cursor for the flags that it didn't get
// to. Those that are left out count toward `max_records` too, so there may be none on it. It always
// gets through one flag, however long that history is.
fn choose_histories(
  ledger: Ledger,
  agreement: Str,
  wanted: ListQuery,
  max_records: Int,
) -> store.Page<HistoryKey> {
  var chosen = List<HistoryKey>(), from = wanted.from, needed = 0
  loop {
    step = ledger.flags.all()
      .under(agreement).page<(HistoryKey, Subject)>(from, 1, (key, subject) => (key, subject))
    (key, subject) = step.items.first() else break
    id = HistoryId.of_flag(key, subject)
    is_first = needed == 0
    is_kept = wanted.keeps(ledger, id)
    needed += if is_kept { records_needed(ledger, id) } else { ledger.count_naming(id) }
    is_full = needed > max_records or (is_kept and chosen.size == wanted.limit)
    if is_full and not is_first { return store.Page { items: chosen, next: from } }
    if is_kept { chosen.push(key) }
    from = step.next else break
  }

  store.Page { items: chosen }
}

// A page has two limits, and each takes a walk of the flags. The first walk stops at the limit on
// work. It goes a flag at a time, since the store's `page` can't be told to stop, and makes no
// views. The second makes the views of those that were chosen, all in one call of `page`, since
// that's what weighs them and ends the page sooner if they take too much memory.
fn contradiction_page(
  state: State,
  agreement: Str,
  wanted: ListQuery,
  max_records: Int,
) -> HistoryList {
  chosen = choose_histories(state.ledger, agreement, wanted, max_records)
  last = chosen.items.last() else return HistoryList { histories: [], next: chosen.next }

  (flags, keys) = (state.ledger.flags.all().under(agreement).through(last), Set.of(chosen.items))
  page = flags.page<HistoryView>(wanted.from, wanted.limit, (key, subject) => {
    if keys.has(key) { first_page(state, HistoryId.of_flag(key, subject)) } else { none }
  })

  HistoryList { histories: page.items, next: page.next else chosen.next }
}

fn list_contradictions(
  caller: SignedIn<Text>,
  request: Request,
  agreement: Str,
  wanted: ListQuery,
) -> HistoryList {
  database.read(request, state => {
    access.permit_audit(state, caller, agreement)
    state.require_agreement(agreement)
    if wanted.factory is some(factory) { state.require_factory(agreement, factory) }
    contradiction_page(state, agreement, wanted, max_records_read)
  })
}
