// The route that shows a factory which of its chips have lost their credit.
//
// Nothing is stored for it. A revived chip is always flagged, so the list is found among the flags.
import json { Json }
import server/http { Request, SignedIn }
import server/store
import server/verbs { Verbs }
import ./access
import ./failures
import ./history { Record }
import ./history_ids { HistoryId, chip_key_prefix }
import ./ledger { Ledger }
import ./paging { PageSize, max_records_read }
import ./record_views { RecordView, record_view }
import ./state { database, State, vendor_role }

pub fn add_routes(edit router: http.Router<Text>) {
  router.read("GET /agreements/:agreement/factories/:factory/lost-credits", list_lost_credits)
}

data LostCredit { chip: Text, points: Int, evidence: List<RecordView> }
data LostCredits is Json { chips: List<LostCredit>, next: Text? }
data ListQuery is http.Query { from: Text = "", limit: PageSize = 50 }

// Whose list it is, and whether its reader may see what other factories have logged.
data Listing { agreement: Text, factory: Text, shows_others: Bool }

spec fn Listing.may_show(self, evidence: [RecordView]) -> Bool {
  evidence.size <= 2 and (@shows_others or every record in evidence { record.factory == @factory })
}

spec fn is_charged(ledger: Ledger, agreement: Str, factory: Str, chip: Str, points: Int) -> Bool {
  points > 0
    and ledger.shares.row((agreement, chip, factory)) is some(share)
    and share.counts.charged_points == points
}

// The agreement has a write-off of the chip, and a pass that disproves it. Neither is set aside.
spec fn is_revived(ledger: Ledger, agreement: Str, chip: Str) -> Bool {
  any write_off: Record {
    ledger.holds(agreement, write_off)
      and failures.writes_off(write_off, chip)
      and any pass: Record {
        ledger.holds(agreement, pass) and failures.disproves(pass, write_off, chip)
      }
  }
}

// The first flagged chip after the cursor that the factory is charged for, with those points. A
// cursor shows its chip, so this never stops at another factory's, however many it has to pass.
fn Listing.next_flagged(self, ledger: Ledger, from: Str) -> store.Page<(Text, Int)> {
  claim every item in result.items { is_charged(ledger, @agreement, @factory, item.0, item.1) }

  flags = ledger.flags.all().under(chip_key_prefix(@agreement))
  flags.page<(Text, Int)>(from, 1, (key, subject) => {
    chip = HistoryId.of_flag(key, subject).marking
    share = try ledger.shares.get((@agreement, chip, @factory))
    if share.counts.charged_points > 0 { (chip, share.counts.charged_points) } else { none }
  })
}

// Returns none unless the chip is revived. A factory's own records come first, so that another's
// logs can't take their place.
fn Listing.evidence_for(self, ledger: Ledger, chip: Str) -> List<RecordView>? {
  claim if result is some(evidence) { is_revived(ledger, @agreement, chip) and @may_show(evidence) }

  if not @shows_others
      and failures.fate(chip, ledger.chip_history(@agreement, chip, only_factory: @factory))
        is :revived(write_off, pass) {
    return [record_view(write_off), record_view(pass)]
  }

  :revived(write_off, pass) =
    failures.fate(chip, ledger.chip_history(@agreement, chip)) else return none
  [write_off, pass]
    .filter(record => @shows_others or record.factory == @factory)
    .map(record => record_view(record))
}

// Chips that are flagged for something else count toward `max_records` too, so the page may be
// short or empty. It always gets through one chip, however long that history is.
fn Listing.page(self, ledger: Ledger, wanted: ListQuery, max_records: Int) -> LostCredits {
  claim every lost in result.chips {
    is_revived(ledger, @agreement, lost.chip)
      and is_charged(ledger, @agreement, @factory, lost.chip, lost.points)
      and @may_show(lost.evidence)
  }

  var chips = List<LostCredit>(), from = wanted.from, needed = 0

  // Only auditors are told which other chips are flagged, so `next` is this if it can be.
  var after_last_listed: Text? = none
  loop {
    step = @next_flagged(ledger, from)
    (chip, points) = step.items.first() else break
    is_first = needed == 0
    needed += ledger.count_naming(HistoryId.of_chip(@agreement, chip))
    if needed > max_records and not is_first {
      return LostCredits { chips, next: after_last_listed else from }
    }

    if @evidence_for(ledger, chip) is some(evidence) {
      if chips.size == wanted.limit { return LostCredits { chips, next: after_last_listed } }
      chips.push(LostCredit { chip, points, evidence })
      after_last_listed = step.next
    }

    from = step.next else break
  }

  LostCredits { chips, next: none }
}

fn lost_credits_reply(
  state: State,
  caller: SignedIn<Text>,
  agreement: Str,
  factory: Str,
  wanted: ListQuery,
) -> LostCredits {
  // It has only revived chips that the factory is charged for, each with just those points.
  claim if succeeds {
    every lost in result.chips {
      is_revived(state.ledger, agreement, lost.chip)
        and is_charged(state.ledger, agreement, factory, lost.chip, lost.points)
    }
  }

  // Anyone but the vendor and the auditors gets only their own list, and the records that they
  // logged.
  claim if succeeds
      and caller.role != vendor_role
      and not access.holds_key(state, caller.id, agreement, :auditor) {
    access.holds_key(state, caller.id, agreement, :factory(factory))
      and every lost in result.chips {
        every record in lost.evidence { record.factory == factory }
      }
  }

  access.permit_factory_view(state, caller, agreement, factory)
  state.require_factory(agreement, factory)
  listing = Listing { agreement, factory, shows_others: access.may_audit(state, caller, agreement) }
  listing.page(state.ledger, wanted, max_records_read)
}

fn list_lost_credits(
  caller: SignedIn<Text>,
  request: Request,
  agreement: Str,
  factory: Str,
  wanted: ListQuery,
) -> LostCredits {
  database.read(request, state => lost_credits_reply(state, caller, agreement, factory, wanted))
}
