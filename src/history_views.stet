// The routes that show auditors the history of one unit or chip.
import error
import format
import json { Json }
import server/http { Request, SignedIn, WithSlashes }
import server/verbs { Verbs }
import ./access
import ./charges { Charge }
import ./contradictions { Contradiction, Kind }
import ./failures
import ./history { History, Record }
import ./history_ids { HistoryId }
import ./ledger { Aside, HistoryState, Ledger }
import ./names { usual_spelling }
import ./record_views { RecordView, record_view }
import ./rulings
import ./state { database, State }
import ./units { Status, Unit }

pub fn add_routes(edit router: http.Router<Text>) {
  router.read("GET /agreements/:agreement/units/:serial*", show_unit)
  router.read("GET /agreements/:agreement/chips/:chip*", show_chip)
}

// A station's reference unit may be tested thousands of times, so a history comes in pages.
const records_per_page = 200

pub data ContradictionView { kind: Kind, evidence: List<RecordView> }

// Only a history with contradictions has a `state`, and may have a `ruling`.
pub data Review { version: Text, state: HistoryState?, ruling: Int? }

// If all of its records are set aside, a unit has no `chip` or `status`, and a chip has no `fate`.
pub data UnitView is Json {
  serial: Text,
  chip: Text?,
  status: Status?,
  review: format.Flat<Review>,
  contradictions: List<ContradictionView>,
  history_size: Int,
  history: List<RecordView>,
}

pub type FateName = in_use | written_off | revived

pub data ChipView is Json {
  chip: Text,
  fate: FateName?,
  charged_points: Int,
  review: format.Flat<Review>,
  contradictions: List<ContradictionView>,
  history_size: Int,
  history: List<RecordView>,
}

pub type HistoryView = unit(UnitView) | chip(ChipView)
pub HistoryView is Json { tag = :member("type") }

fn contradiction_view(found: Contradiction) -> ContradictionView {
  ContradictionView {
    kind: found.kind,
    evidence: found.evidence.map(record => record_view(record)),
  }
}

fn review_of(state: State, id: HistoryId, found: [Contradiction]) -> Review {
  Review {
    version: state.ledger.version(id, found.map(it => it.kind)).token(),
    state: state.ledger.state_of(id),
    ruling: if found.is_empty() { none } else { rulings.last_naming(state, id) },
  }
}

// A history is shown with the records that are set aside in their places.
fn with_asides(take history: History, asides: [Aside]) -> History {
  if asides.is_empty() { return history }
  History.of(history.into_records() + asides.map(aside => aside.record))
}

fn page_of(history: History, skip: Size) -> [Record] {
  history.records[min(skip, history.records.size)..].first_items(records_per_page)
}

fn chips_in(page: [Record]) -> List<Text> { Set.of(page.map(record => record.chip)).keys() }

fn shown_records(page: [Record], bill: [Charge], asides: [Aside]) -> List<RecordView> {
  by_record = Map.of(bill, charge => (charge.record, charge))
  rulings = Map.of(asides, aside => (aside.record, aside.ruling))
  page.map(record => record_view(record, by_record.get(record), rulings.get(record)))
}

fn bill_for(state: State, agreement: Str, chip: Str, history: History) -> List<Charge> {
  is_replacement = state.ledger.is_replacement(agreement, chip)
  charges.for_chip(chip, history, state.terms(agreement).prices, is_replacement)
}

fn unit_view(state: State, agreement: Str, serial: Str, skip: Size) -> UnitView {
  id = HistoryId.of_unit(agreement, serial)
  history = state.ledger.history(id)
  unit = Unit.of(history)
  asides = state.ledger.asides_of(id)
  shown = with_asides(history, asides)
  if shown.records.is_empty() { fail error.not_found() }
  page = page_of(shown, skip)

  // What a programming cost depends on all that was done to its chip, in any unit.
  bill = chips_in(page).flat_map(each_chip => {
    bill_for(state, agreement, each_chip, state.ledger.chip_history(agreement, each_chip))
      .filter(charge => charge.record.serial == serial)
  })

  found: List<Contradiction> = if contradictions.in_unit(unit) is some(one) { [one] } else { [] }
  UnitView {
    serial,
    chip: units.current_chip(unit),
    status: if unit.records.is_empty() { none } else { units.status(unit) },
    review: format.Flat(review_of(state, id, found)),
    contradictions: found.map(contradiction_view),
    history_size: shown.records.size,
    history: shown_records(page, bill, asides),
  }
}

fn chip_view(state: State, agreement: Str, chip: Str, skip: Size) -> ChipView {
  id = HistoryId.of_chip(agreement, chip)
  history = state.ledger.history(id)
  bill = bill_for(state, agreement, chip, history)
  found = contradictions.in_chip(chip, history)
  fate: FateName? = match failures.fate(chip, history) {
    _ if history.records.is_empty() => none
    :in_use => :in_use
    :written_off => :written_off
    :revived(_, _) => :revived
  }

  asides = state.ledger.asides_of(id)
  shown = with_asides(history, asides)
  if shown.records.is_empty() { fail error.not_found() }
  ChipView {
    chip,
    fate,
    charged_points: bill.sum(charge => charge.points),
    review: format.Flat(review_of(state, id, found)),
    contradictions: found.map(contradiction_view),
    history_size: shown.records.size,
    history: shown_records(page_of(shown, skip), bill, asides),
  }
}

// The history as the list of contradictions shows it.
pub fn first_page(state: State, id: HistoryId) -> HistoryView {
  match id.subject {
    :unit => :unit(unit_view(state, id.agreement, id.marking, 0))
    :chip => :chip(chip_view(state, id.agreement, id.marking, 0))
  }
}

// About how many records `first_page` reads.
pub fn records_needed(ledger: Ledger, id: HistoryId) -> Int {
  match id.subject {
    :chip => ledger.count_naming(id)
    :unit => {
      unit = with_asides(ledger.history(id), ledger.asides_of(id))
      chips = chips_in(page_of(unit, 0))
      unit.records.size
        + chips.sum(chip => ledger.count_naming(HistoryId.of_chip(id.agreement, chip)))
    }
  }
}

data HistoryQuery is http.Query { skip: Size = 0 }

fn show_unit(
  caller: SignedIn<Text>,
  request: Request,
  agreement: Str,
  serial: WithSlashes,
  query: HistoryQuery,
) -> UnitView {
  database.read(request, state => {
    access.permit_audit(state, caller, agreement)
    unit_view(state, agreement, usual_spelling(serial.text), query.skip)
  })
}

fn show_chip(
  caller: SignedIn<Text>,
  request: Request,
  agreement: Str,
  chip: WithSlashes,
  query: HistoryQuery,
) -> ChipView {
  database.read(request, state => {
    access.permit_audit(state, caller, agreement)
    chip_view(state, agreement, usual_spelling(chip.text), query.skip)
  })
}
