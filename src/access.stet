// Who may do what. Handlers ask these functions, and don't test the caller themselves.
//
// The vendor may see everything. Anyone else has a key, which belongs to one agreement. To them,
// other agreements get 404, as if they didn't exist.
import codec
import error
import keys
import server/auth
import server/http { SignedIn }
import ./rulings { Action }
import ./state { database, Holder, State, vendor_role }

// The id of a caller who isn't the vendor is their key's.
pub fn sign_in(request: http.SignInRequest, vendor_token: keys.Key) -> auth.SignIn<Text> {
  vendor = auth.verify_key("vendor", request.bearer(), vendor_token) catch e {
    return auth.key_unavailable(e)
  }

  if vendor is not none { return auth.by_proof(vendor, vendor_role) }
  auth.by_hash(request.bearer(), hash => {
    (id, _) = database.state().keys.find(it => it.hash, codec.hex(hash)) else return :unknown
    :found(id, 0)
  })
}

fn holder_in(state: State, caller_id: Str, agreement: Str) -> Holder {
  key = error.found(state.keys.get(caller_id))
  if key.agreement != agreement { fail error.not_found() }
  key.holder
}

pub spec fn holds_key(state: State, caller_id: Str, agreement: Str, holder: Holder) -> Bool {
  state.keys.row(caller_id) is some(key) and key.agreement == agreement and key.holder == holder
}

// A factory may see its own allowance and counts, and not those of its competitors.
pub fn permit_factory_view(state: State, caller: SignedIn<Text>, agreement: Str, factory: Str) {
  claim succeeds
    == (caller.role == vendor_role
      or holds_key(state, caller.id, agreement, :auditor)
      or holds_key(state, caller.id, agreement, :factory(factory)))

  if caller.role == vendor_role { return }
  if holder_in(state, caller.id, agreement) is :factory(own) and own != factory {
    fail error.forbidden("this key is another factory's", code: "not_allowed")
  }
}

// Auditors see all that the agreement's factories have logged.
pub fn permit_audit(state: State, caller: SignedIn<Text>, agreement: Str) {
  claim succeeds == (caller.role == vendor_role or holds_key(state, caller.id, agreement, :auditor))

  if caller.role != vendor_role and holder_in(state, caller.id, agreement) is not :auditor {
    fail error.forbidden("only an auditor may see this", code: "not_allowed")
  }
}

// For a route that factories may read too, whether the caller may see all that was logged.
pub fn may_audit(state: State, caller: SignedIn<Text>, agreement: Str) -> Bool {
  claim result == (caller.role == vendor_role or holds_key(state, caller.id, agreement, :auditor))

  permit_audit(state, caller, agreement) catch _ { return false }
  true
}

// Returns the factory in whose name the caller logs. Not even the vendor can log for a factory.
pub fn logging_factory(state: State, caller_id: Str, agreement: Str) -> Text {
  claim if succeeds { holds_key(state, caller_id, agreement, :factory(result)) }

  if state.keys.has(caller_id) and holder_in(state, caller_id, agreement) is :factory(factory) {
    return factory
  }

  fail error.forbidden("only a factory's key can upload logs", code: "not_allowed")
}

// Setting a record aside or restoring it can move points, so that's only for the vendor.
pub spec fn may_rule(
  state: State,
  caller_id: Str,
  role: Int,
  agreement: Str,
  action: Action,
) -> Bool {
  role == vendor_role
    or (action is :settle | :reopen and holds_key(state, caller_id, agreement, :auditor))
}

pub fn permit_ruling(state: State, caller_id: Str, role: Int, agreement: Str, action: Action) {
  claim succeeds == may_rule(state, caller_id, role, agreement, action)

  if role == vendor_role { return }
  if holder_in(state, caller_id, agreement) is not :auditor {
    fail error.forbidden("a factory can't make a ruling", code: "not_allowed")
  }

  if action is :set_aside | :restore {
    fail error.forbidden(
      "only the vendor may set records aside or restore them",
      code: "not_allowed",
    )
  }
}
