// Proves that a factory's report depends on nobody's rows but its own, and that it can't audit.
// Nothing calls this code.
import error
import server/http { SignedIn }
import ./access
import ./reports { FactoryReport }
import ./state { State, vendor_role }

type Outcome = report(FactoryReport) | admitted | refused(error.Error)

fn ask_for_report(state: State, caller: SignedIn<Text>, agreement: Str, factory: Str) -> Outcome {
  :report(reports.factory_reply(state, caller, agreement, factory) catch e { return :refused(e) })
}

// Apart from the lost credits, each other route that a key can read begins with this check.
fn ask_to_audit(state: State, caller: SignedIn<Text>, agreement: Str) -> Outcome {
  access.permit_audit(state, caller, agreement) catch e { return :refused(e) }
  :admitted
}

// The caller has a factory's key, and the two states have the same key, terms, allowance and counts
// for it. They may differ in everything else.
spec fn agree_on_own_rows(one: State, other: State, caller: SignedIn<Text>) -> Bool {
  caller.role != vendor_role
    and one.keys.row(caller.id) is some(key)
    and key.holder is :factory(own)
    and other.keys.row(caller.id) == key
    and other.agreements.row(key.agreement) == one.agreements.row(key.agreement)
    and other.factories.row((key.agreement, own)) == one.factories.row((key.agreement, own))
    and other.ledger.accounts.row((key.agreement, own))
      == one.ledger.accounts.row((key.agreement, own))
}

// Whatever agreement and factory it names, it gets the same report or the same refusal.
pub proof fn factory_reads_only_its_own(
  one: State,
  other: State,
  caller: SignedIn<Text>,
  agreement: Str,
  factory: Str,
) {
  require agree_on_own_rows(one, other, caller)
  claim identical(
    ask_for_report(one, caller, agreement, factory),
    ask_for_report(other, caller, agreement, factory),
  )
  claim ask_to_audit(one, caller, agreement) is :refused(_)
  claim identical(ask_to_audit(one, caller, agreement), ask_to_audit(other, caller, agreement))
}
