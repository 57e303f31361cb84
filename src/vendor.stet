// The routes that only the vendor may call.
import codec
import error
import json { Json }
import server/auth
import server/http { Request, Response, Staff }
import server/verbs { Verbs }
import ./names { Name }
import ./state { AccessKey, database, Factory, Holder }
import ./terms { Allowance, Terms }

pub fn add_routes(edit router: http.Router<Text>) {
  router.read("GET /agreements", list_agreements)

  // allow(mass-assignment): the vendor is meant to set all of the terms.
  router.write("PUT /agreements/:agreement", put_agreement)
  router.write("PUT /agreements/:agreement/factories/:factory", put_factory)
  router.write("POST /agreements/:agreement/factories/:factory/keys", add_factory_key)
  router.write("POST /agreements/:agreement/auditor-keys", add_auditor_key)
  router.read("GET /agreements/:agreement/keys", list_keys)
  router.write("DELETE /agreements/:agreement/keys/:id", revoke_key)
}

data AgreementList is Json { agreements: List<Text> }

fn list_agreements(_: Staff<Text>, request: Request) -> AgreementList {
  database.read(request, state => AgreementList { agreements: state.agreements.all().keys() })
}

// `State.rules` refuses a change to a level's price, once the agreement has a record.
fn put_agreement(vendor: Staff<Text>, request: Request, agreement: Name, terms: Terms) -> Response {
  database.write(request, vendor, (state, _) => {
    status: u16 = if state.agreements.has(agreement) { 200 } else { 201 }
    state.agreements.put(agreement, terms)
    http.json_of(status, terms)
  })
}

data FactoryLimits is Json { allowance: Allowance }

fn put_factory(
  vendor: Staff<Text>,
  request: Request,
  agreement: Str,
  factory: Name,
  limits: FactoryLimits,
) -> Response {
  database.write(request, vendor, (state, _) => {
    state.require_agreement(agreement)
    status: u16 = if state.factories.has((agreement, factory)) { 200 } else { 201 }
    state.factories.put((agreement, factory), Factory { allowance: limits.allowance })
    http.json_of(status, limits)
  })
}

data KeyView is Json { id: Text, role: Text, factory: Text? }
data KeyList is Json { keys: List<KeyView> }

fn key_view(id: Str, holder: Holder) -> KeyView {
  match holder {
    :factory(factory) => KeyView { id, role: "factory", factory }
    :auditor => KeyView { id, role: "auditor", factory: none }
  }
}

fn add_factory_key(
  vendor: Staff<Text>,
  request: Request,
  agreement: Str,
  factory: Str,
) -> Response {
  add_key(vendor, request, agreement, :factory(factory))
}

fn add_auditor_key(vendor: Staff<Text>, request: Request, agreement: Str) -> Response {
  add_key(vendor, request, agreement, :auditor)
}

fn add_key(vendor: Staff<Text>, request: Request, agreement: Str, holder: Holder) -> Response {
  token = auth.new_token()
  hash = codec.hex(token.hash)
  response = database.write(request, vendor, (state, tx) => {
    state.require_agreement(agreement)
    if holder is :factory(factory) { state.require_factory(agreement, factory) }

    id = tx.new_id()
    state.keys.insert(id, AccessKey { agreement, holder, hash })
    http.json_of(201, key_view(id, holder))
  })

  response.with_token("token", token)
}

fn list_keys(_: Staff<Text>, request: Request, agreement: Str) -> KeyList {
  database.read(request, state => {
    state.require_agreement(agreement)
    rows = state.keys.all_with_key(it => it.agreement, agreement)
    KeyList { keys: rows.map(row => key_view(row.key(), row.value().holder)) }
  })
}

fn revoke_key(vendor: Staff<Text>, request: Request, agreement: Str, id: Str) -> Response {
  database.write(request, vendor, (state, _) => {
    if error.found(state.keys.get(id)).agreement != agreement { fail error.not_found() }
    state.keys.remove(id)
    http.empty(204)
  })
}
