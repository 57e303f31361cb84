// These tests run the real server on a simulated network, disk and clock.
import server/access_test { Customer }
import server/request_search
import server/scenarios { TestClient, anonymous, as_user, kill, start }

with scenarios

const vendor_token: Str = "the-token-of-the-vendor"

fn with_server(scene: fn()) {
  scenarios.run(main, settings: ["VENDOR_TOKEN={vendor_token}"], scene)
}

fn the_vendor() -> TestClient {
  as_user("vendor").with_header("authorization", "Bearer {vendor_token}")
}

const usual_terms: Str = `{"prices":[10,15,25],"failure_credit_percent":10}`

// The people of one agreement, which has two factories with 1,000 points each.
data Parties { path: Text, east: TestClient, west: TestClient, auditor: TestClient }

fn agree(name: Str) -> Parties {
  path = "/agreements/{name}"
  expect the_vendor().put(path, usual_terms).status() == 201
  for factory in ["east", "west"] {
    expect the_vendor().put("{path}/factories/{factory}", `{"allowance":1000}`).status() == 201
  }

  Parties {
    path,
    east: with_new_key("{name}-east", "{path}/factories/east/keys"),
    west: with_new_key("{name}-west", "{path}/factories/west/keys"),
    auditor: with_new_key("{name}-auditor", "{path}/auditor-keys"),
  }
}

fn with_new_key(name: Str, keys_path: Str) -> TestClient {
  as_user(name).with_login(the_vendor().post(keys_path, ""))
}

test "only the vendor makes an agreement, and it survives a crash" {
  with_server(() => {
    stranger = anonymous().with_header("authorization", "Bearer [REDACTED]")
    expect stranger.put("/agreements/acme", usual_terms).status() == 401
    expect the_vendor().put("/agreements/acme", usual_terms).status() == 201

    kill()
    start([])
    expect the_vendor().put("/agreements/acme", usual_terms).status() == 200
  })
}

test "levels can be added and the percentage changed, but a level keeps its price" {
  with_server(() => {
    expect the_vendor().put("/agreements/acme", usual_terms).status() == 201
    for (terms, status) in [
      (`{"prices":[10,16,25],"failure_credit_percent":10}`, 409),
      (`{"prices":[10,15],"failure_credit_percent":10}`, 409),
      (`{"prices":[10,15,25,40],"failure_credit_percent":2.5}`, 200),
    ] {
      expect the_vendor().put("/agreements/acme", terms).status() == status
    }
  })
}

test "terms that make no sense are refused" {
  with_server(() => {
    for terms in [
      `{"prices":[],"failure_credit_percent":10}`,
      `{"prices":[0],"failure_credit_percent":10}`,
      `{"prices":[15,10],"failure_credit_percent":10}`,
      `{"prices":[10],"failure_credit_percent":100.01}`,
      `{"prices":[10],"failure_credit_percent":-1}`,
      `{"prices":[10],"failure_credit_percent":2.555}`,
      `{"prices":[10]}`,
    ] {
      expect the_vendor().put("/agreements/acme", terms).status() == 400
    }
  })
}

test "a factory sees only its own allowance, and an auditor sees each factory's" {
  with_server(() => {
    (acme, other) = (agree("acme"), agree("other"))
    east = "{acme.path}/factories/east"
    for client in [acme.east, acme.auditor, the_vendor()] {
      expect client.get(east).int_at("allowance") == 1000
    }

    expect acme.west.get(east).status() == 403
    expect other.east.get(east).status() == 404 and other.auditor.get(east).status() == 404
    expect acme.east.put(east, `{"allowance":2000}`).status() == 403
    expect the_vendor().put(east, `{"allowance":2000}`).status() == 200
    expect acme.east.get(east).int_at("allowance") == 2000
  })
}

test "a key works until it's revoked" {
  with_server(() => {
    (acme, other) = (agree("acme"), agree("other"))
    issued = the_vendor().post("{acme.path}/factories/east/keys", "")
    (station, id) = (as_user("station").with_login(issued), issued.text_at("id"))
    listed = the_vendor().get("{acme.path}/keys")
    expect listed.int_at("keys.size") == 4 and listed.contains(id)
    expect not listed.contains(issued.text_at("token"))

    expect the_vendor().delete("{other.path}/keys/{id}").status() == 404
    expect station.get("{acme.path}/factories/east").status() == 200
    expect the_vendor().delete("{acme.path}/keys/{id}").status() == 204
    expect station.get("{acme.path}/factories/east").status() == 401
  })
}

test "a factory or a key needs something to belong to" {
  with_server(() => {
    acme = agree("acme")
    expect the_vendor().put("/agreements/nobody/factories/east", `{"allowance":1}`).status() == 404
    expect the_vendor().post("/agreements/nobody/auditor-keys", "").status() == 404
    expect the_vendor().post("{acme.path}/factories/north/keys", "").status() == 404
  })
}

// The next two tests find each route by themselves, starting from this.
fn set_up_customer(name: Str) -> Customer {
  parties = agree(name)
  expect parties.auditor.get("{parties.path}/factories/east").status() == 200
  spare = the_vendor().post("{parties.path}/auditor-keys", "")
  revoke = the_vendor().new_request("DELETE", "{parties.path}/keys/{spare.text_at("id")}", "")
  Customer {
    people: [parties.auditor, parties.east, parties.west],
    staff: [the_vendor()],
    staff_only: [
      "PUT /agreements/*",
      "/agreements/:agreement/factories/:factory/keys",
      "/agreements/:agreement/auditor-keys",
      "/agreements/:agreement/keys/*",
    ],
    leavers: [(as_user("{name}-spare").with_login(spare), revoke)],
  }
}

test "each route keeps customers apart" {
  set_time_limit(5m)
  access_test.run(with_server, set_up_customer)
}

test "no sequence of requests breaks a rule" (seed: request_search.Seed) {
  request_search.run(with_server, seed, set_up_customer)
}
