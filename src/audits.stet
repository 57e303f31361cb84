// The routes that show auditors the lives of units and chips, and those that are contradictory.
import error
import format
import json { Json }
import server/http { Request, SignedIn, WithSlashes }
import server/store
import server/verbs { Verbs }
import ./access
import ./charges { Charge, Work }
import ./contradictions { Contradiction, Kind }
import ./failures
import ./history { History, Record }
import ./history_ids { HistoryId, HistoryKey, Subject }
import ./ledger { Aside, HistoryState, Ledger }
import ./names { usual_spelling }
import ./rulings
import ./state { database, State }
import ./units { Status, Unit }
import ./uploads { EventName }

pub fn add_routes(edit router: http.Router<Text>) {
  router.read("GET /agreements/:agreement/units/:serial*", show_unit)
  router.read("GET /agreements/:agreement/chips/:chip*", show_chip)
  router.read("GET /agreements/:agreement/contradictions", list_contradictions)
}

// A station's reference unit may be tested thousands of times, so a history comes in pages.
const history_page_size = 200

// `work` and `points` are for a programming in a history, and aren't repeated in evidence. A record
// that's set aside has that ruling's id in their place.
pub data RecordView {
  at: Moment,
  event: EventName,
  factory: Text,
  station: Text,
  serial: Text,
  chip: Text,
  level: Int?,
  old_chip: Text?,
  work: Work?,
  points: Int?,
  set_aside: Int?,
}

data ContradictionView { kind: Kind, evidence: List<RecordView> }

// Only a history with contradictions has a `state`, and may have a `ruling`.
data Review { version: Text, state: HistoryState?, ruling: Int? }

// If all of its records are set aside, a unit has no `chip` or `status`, and a chip has no `fate`.
data UnitView is Json {
  serial: Text,
  chip: Text?,
  status: Status?,
  review: format.Flat<Review>,
  contradictions: List<ContradictionView>,
  history_size: Int,
  history: List<RecordView>,
}

type FateName = in_use | written_off | revived

data ChipView is Json {
  chip: Text,
  fate: FateName?,
  charged_points: Int,
  review: format.Flat<Review>,
  contradictions: List<ContradictionView>,
  history_size: Int,
  history: List<RecordView>,
}

pub fn record_view(record: Record, charge: Charge? = none, set_aside: Int? = none) -> RecordView {
  RecordView {
    at: record.at,
    event: uploads.event_name(record.event),
    factory: record.factory,
    station: record.station,
    serial: record.serial,
    chip: record.chip,
    level: if record.event is :programmed(level) { Int(level) } else { none },
    old_chip: record.removed_chip(),
    work: charge?.work,
    points: charge?.points,
    set_aside,
  }
}

fn contradiction_view(found: Contradiction) -> ContradictionView {
  ContradictionView {
    kind: found.kind,
    evidence: found.evidence.map(record => record_view(record)),
  }
}

fn review_of(state: State, id: HistoryId, found: [Contradiction]) -> Review {
  Review {
    version: state.ledger.version(id, found.map(it => it.kind)).token(),
    state: state.ledger.state_of(id),
    ruling: if found.is_empty() { none } else { rulings.last_naming(state, id) },
  }
}

// A history is shown with the records that are set aside in their places.
fn with_asides(take history: History, asides: [Aside]) -> History {
  if asides.is_empty() { return history }
  History.of(history.into_records() + asides.map(aside => aside.record))
}

fn page_of(history: History, skip: Size) -> [Record] {
  history.records[min(skip, history.records.size)..].first_items(history_page_size)
}

fn chips_in(page: [Record]) -> List<Text> { Set.of(page.map(record => record.chip)).keys() }

fn history_view(page: [Record], bill: [Charge], asides: [Aside]) -> List<RecordView> {
  by_record = Map.of(bill, charge => (charge.record, charge))
  rulings = Map.of(asides, aside => (aside.record, aside.ruling))
  page.map(record => record_view(record, by_record.get(record), rulings.get(record)))
}

fn bill_for(state: State, agreement: Str, chip: Str, history: History) -> List<Charge> {
  is_replacement = state.ledger.is_replacement(agreement, chip)
  charges.for_chip(chip, history, state.terms(agreement).prices, is_replacement)
}

fn unit_view(state: State, agreement: Str, serial: Str, skip: Size) -> UnitView {
  id = HistoryId.of_unit(agreement, serial)
  history = state.ledger.history(id)
  unit = Unit.of(history)
  asides = state.ledger.asides_of(id)
  shown = with_asides(history, asides)
  if shown.records.is_empty() { fail error.not_found() }
  page = page_of(shown, skip)

  // What a programming cost depends on all that was done to its chip, in any unit.
  bill = chips_in(page).flat_map(each_chip => {
    bill_for(state, agreement, each_chip, state.ledger.chip_history(agreement, each_chip))
      .filter(charge => charge.record.serial == serial)
  })

  found: List<Contradiction> = if contradictions.in_unit(unit) is some(one) { [one] } else { [] }
  UnitView {
    serial,
    chip: units.current_chip(unit),
    status: if unit.records.is_empty() { none } else { units.status(unit) },
    review: format.Flat(review_of(state, id, found)),
    contradictions: found.map(contradiction_view),
    history_size: shown.records.size,
    history: history_view(page, bill, asides),
  }
}

fn chip_view(state: State, agreement: Str, chip: Str, skip: Size) -> ChipView {
  id = HistoryId.of_chip(agreement, chip)
  history = state.ledger.history(id)
  bill = bill_for(state, agreement, chip, history)
  found = contradictions.in_chip(chip, history)
  fate: FateName? = match failures.fate(chip, history) {
    _ if history.records.is_empty() => none
    :in_use => :in_use
    :written_off => :written_off
    :revived(_, _) => :revived
  }

  asides = state.ledger.asides_of(id)
  shown = with_asides(history, asides)
  if shown.records.is_empty() { fail error.not_found() }
  ChipView {
    chip,
    fate,
    charged_points: bill.sum(charge => charge.points),
    review: format.Flat(review_of(state, id, found)),
    contradictions: found.map(contradiction_view),
    history_size: shown.records.size,
    history: history_view(page_of(shown, skip), bill, asides),
  }
}

data HistoryPage is http.Query { skip: Size = 0 }

fn show_unit(
  caller: SignedIn<Text>,
  request: Request,
  agreement: Str,
  serial: WithSlashes,
  page: HistoryPage,
) -> UnitView {
  database.read(request, state => {
    access.permit_audit(state, caller, agreement)
    unit_view(state, agreement, usual_spelling(serial.text), page.skip)
  })
}

fn show_chip(
  caller: SignedIn<Text>,
  request: Request,
  agreement: Str,
  chip: WithSlashes,
  page: HistoryPage,
) -> ChipView {
  database.read(request, state => {
    access.permit_audit(state, caller, agreement)
    chip_view(state, agreement, usual_spelling(chip.text), page.skip)
  })
}

pub type PageSize = Int where 1 <= it <= 200
type StateFilter = open | settled | all

data ListPage is http.Query {
  from: Text = "",
  limit: PageSize = 50,
  state: StateFilter = :open,
  kind: Kind? = none,
  factory: Text? = none,
}

// Whether a history that's flagged passes the filters.
fn ListPage.keeps(self, ledger: Ledger, id: HistoryId) -> Bool {
  is_settled = ledger.settlements.has(id.key())
  if @state == (if is_settled { :open } else { :settled }) { return false }
  if @kind is some(kind) and not ledger.current_version(id).kinds.has(kind) { return false }
  factory = @factory else return true
  ledger.history(id).records.any(record => record.factory == factory)
}

type Life = unit(UnitView) | chip(ChipView)
Life is Json { tag = :member("type") }

data Lives { histories: List<Life>, next: Text? }
Lives is Json

// One unit's history can take a second to make, so a page is limited by the records that it reads.
pub const records_per_page = 200_000

// About how many records `chip_view` or `unit_view` reads for a history's first page.
fn records_needed(ledger: Ledger, id: HistoryId) -> Int {
  match id.subject {
    :chip => ledger.count_naming(id)
    :unit => {
      unit = with_asides(ledger.history(id), ledger.asides_of(id))
      chips = chips_in(page_of(unit, 0))
      unit.records.size
        + chips.sum(chip => ledger.count_naming(HistoryId.of_chip(id.agreement, chip)))
    }
  }
}

// Returns the histories that belong on the page, and the cursor for the flags that it didn't get
// to. Those that are left out count toward `max_records` too, so there may be none on it. It always
// gets through one flag, however long that history is.
fn choose_histories(
  ledger: Ledger,
  agreement: Str,
  wanted: ListPage,
  max_records: Int,
) -> store.Page<HistoryKey> {
  var chosen = List<HistoryKey>(), from = wanted.from, needed = 0
  loop {
    step = ledger.flags.all()
      .under(agreement).page<(HistoryKey, Subject)>(from, 1, (key, subject) => (key, subject))
    (key, subject) = step.items.first() else break
    id = HistoryId.of_flag(key, subject)
    is_first = needed == 0
    is_kept = wanted.keeps(ledger, id)
    needed += if is_kept { records_needed(ledger, id) } else { ledger.count_naming(id) }
    is_full = needed > max_records or (is_kept and chosen.size == wanted.limit)
    if is_full and not is_first { return store.Page { items: chosen, next: from } }
    if is_kept { chosen.push(key) }
    from = step.next else break
  }

  store.Page { items: chosen }
}

fn contradiction_page(state: State, agreement: Str, wanted: ListPage, max_records: Int) -> Lives {
  chosen = choose_histories(state.ledger, agreement, wanted, max_records)
  last = chosen.items.last() else return Lives { histories: [], next: chosen.next }

  // The store ends the page sooner if its histories take too much memory.
  (flags, keys) = (state.ledger.flags.all().under(agreement).through(last), Set.of(chosen.items))
  page = flags.page<Life>(wanted.from, wanted.limit, (key, subject) => {
    if not keys.has(key) { return none }
    marking = HistoryId.of_flag(key, subject).marking
    match subject {
      :unit => :unit(unit_view(state, agreement, marking, 0))
      :chip => :chip(chip_view(state, agreement, marking, 0))
    }
  })

  Lives { histories: page.items, next: page.next else chosen.next }
}

fn list_contradictions(
  caller: SignedIn<Text>,
  request: Request,
  agreement: Str,
  wanted: ListPage,
) -> Lives {
  database.read(request, state => {
    access.permit_audit(state, caller, agreement)
    state.require_agreement(agreement)
    if wanted.factory is some(factory) { state.require_factory(agreement, factory) }
    contradiction_page(state, agreement, wanted, records_per_page)
  })
}
