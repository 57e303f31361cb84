// The route that shows a factory which of its chips have lost their credit.
//
// Nothing is stored for it. A revived chip is always flagged, so the list is found among the flags.
import error
import json { Json }
import server/http { Request, SignedIn }
import server/store
import server/verbs { Verbs }
import ./access
import ./audits { PageSize, RecordView, record_view, records_per_page }
import ./failures
import ./ledger { Ledger, Subject }
import ./state { database, State }

pub fn add_routes(edit router: http.Router<Text>) {
  router.read("GET /agreements/:agreement/factories/:factory/lost-credits", list_lost_credits)
}

data LostCredit { chip: Text, points: Int, evidence: List<RecordView> }
data LostCredits is Json { chips: List<LostCredit>, next: Text? }
data ListPage is http.Query { from: Text = "", limit: PageSize = 50 }

// Whose list it is, and whether its reader may see what other factories have logged.
data Listing { agreement: Text, factory: Text, shows_others: Bool }

// The first flagged chip after the cursor that the factory is charged for, with those points. A
// cursor shows its chip, so this never stops at another factory's, however many it has to pass.
fn Listing.next_flagged(self, ledger: Ledger, from: Str) -> store.Page<(Text, Int)> {
  flags = ledger.flags.all().under((@agreement, Subject.chip.name))
  flags.page<(Text, Int)>(from, 1, ((_, _, chip), _) => {
    share = try ledger.shares.get((@agreement, chip, @factory))
    if share.counts.charged_points > 0 { (chip, share.counts.charged_points) } else { none }
  })
}

// Returns none unless the chip is revived.
fn Listing.evidence_for(self, ledger: Ledger, chip: Str) -> List<RecordView>? {
  :revived(write_off, pass) =
    failures.fate(chip, ledger.chip_history(@agreement, chip)) else return none
  [write_off, pass]
    .filter(record => @shows_others or record.factory == @factory)
    .map(record => record_view(record))
}

// Chips that are flagged for something else count toward `max_records` too, so the page may be
// short or empty. It always gets through one chip, however long that history is.
fn Listing.page(self, ledger: Ledger, wanted: ListPage, max_records: Int) -> LostCredits {
  var chips = List<LostCredit>(), from = wanted.from, needed = 0

  // Only auditors are told which other chips are flagged, so `next` is this if it can be.
  var after_last_listed: Text? = none
  loop {
    step = @next_flagged(ledger, from)
    (chip, points) = step.items.first() else break
    is_first = needed == 0
    needed += ledger.count_naming(@agreement, :chip, chip)
    if needed > max_records and not is_first {
      return LostCredits { chips, next: after_last_listed else from }
    }

    if @evidence_for(ledger, chip) is some(evidence) {
      if chips.size == wanted.limit { return LostCredits { chips, next: after_last_listed } }
      chips.push(LostCredit { chip, points, evidence })
      after_last_listed = step.next
    }

    from = step.next else break
  }

  LostCredits { chips, next: none }
}

fn lost_credits_reply(
  state: State,
  caller: SignedIn<Text>,
  agreement: Str,
  factory: Str,
  wanted: ListPage,
) -> LostCredits {
  access.permit_factory_view(state, caller, agreement, factory)
  if not state.factories.has((agreement, factory)) { fail error.not_found() }
  listing = Listing { agreement, factory, shows_others: access.may_audit(state, caller, agreement) }
  listing.page(state.ledger, wanted, records_per_page)
}

fn list_lost_credits(
  caller: SignedIn<Text>,
  request: Request,
  agreement: Str,
  factory: Str,
  wanted: ListPage,
) -> LostCredits {
  database.read(request, state => lost_credits_reply(state, caller, agreement, factory, wanted))
}
