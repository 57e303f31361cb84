// These tests run the real server on a simulated network, disk and clock.
import server/scenarios { TestClient, anonymous, as_user, kill, start }

with scenarios

const vendor_token: Str = "the-token-of-the-vendor"

fn with_server(scene: fn()) {
  scenarios.run(main, settings: ["VENDOR_TOKEN={vendor_token}"], scene)
}

fn the_vendor() -> TestClient {
  as_user("vendor").with_header("authorization", "Bearer {vendor_token}")
}

const usual_terms: Str = `{"prices":[10,15,25],"failure_credit_percent":10}`

test "only the vendor makes an agreement, and it survives a crash" {
  with_server(() => {
    stranger = anonymous().with_header("authorization", "Bearer [REDACTED]")
    expect stranger.put("/agreements/acme", usual_terms).status() == 401
    expect the_vendor().put("/agreements/acme", usual_terms).status() == 201

    kill()
    start([])
    expect the_vendor().put("/agreements/acme", usual_terms).status() == 200
  })
}

test "levels can be added and the percentage changed, but a level keeps its price" {
  with_server(() => {
    expect the_vendor().put("/agreements/acme", usual_terms).status() == 201
    for (terms, status) in [
      (`{"prices":[10,16,25],"failure_credit_percent":10}`, 409),
      (`{"prices":[10,15],"failure_credit_percent":10}`, 409),
      (`{"prices":[10,15,25,40],"failure_credit_percent":2.5}`, 200),
    ] {
      expect the_vendor().put("/agreements/acme", terms).status() == status
    }
  })
}

test "terms that make no sense are refused" {
  with_server(() => {
    for terms in [
      `{"prices":[],"failure_credit_percent":10}`,
      `{"prices":[0],"failure_credit_percent":10}`,
      `{"prices":[15,10],"failure_credit_percent":10}`,
      `{"prices":[10],"failure_credit_percent":100.01}`,
      `{"prices":[10],"failure_credit_percent":-1}`,
      `{"prices":[10],"failure_credit_percent":2.555}`,
      `{"prices":[10]}`,
    ] {
      expect the_vendor().put("/agreements/acme", terms).status() == 400
    }
  })
}
