// Runs the real server on a simulated network, disk and clock, and calls it as its users would.
import json
import time
import server/scenarios { Reply, TestClient, as_user, kill, start }
import ./counts { Counts }
import ./entries { Entry }
import ./main
import ./state { OldData, store_old_data }

pub const vendor_token: Str = "the-token-of-the-vendor"

pub fn with_server(scene: fn()) {
  scenarios.run(main.main, settings: ["VENDOR_TOKEN={vendor_token}"], scene)
}

pub fn the_vendor() -> TestClient {
  as_user("vendor").with_header("authorization", "Bearer {vendor_token}")
}

pub const usual_terms: Str = `{"prices":[10,15,25],"failure_credit_percent":10}`

// The people of one agreement, which has two factories with 1,000 points each.
pub data Parties { path: Text, east: TestClient, west: TestClient, auditor: TestClient }

pub fn agree(name: Str, terms: Str = usual_terms) -> Parties {
  path = "/agreements/{name}"
  expect the_vendor().put(path, terms).status() == 201
  for factory in ["east", "west"] {
    expect the_vendor().put("{path}/factories/{factory}", `{"allowance":1000}`).status() == 201
  }

  Parties {
    path,
    east: with_new_key("{name}-east", "{path}/factories/east/keys"),
    west: with_new_key("{name}-west", "{path}/factories/west/keys"),
    auditor: with_new_key("{name}-auditor", "{path}/auditor-keys"),
  }
}

// An agreement that credits every failure in full.
pub fn fresh(name: Str = "acme", prices: Str = "[10,15]") -> Parties {
  agree(name, "\{\"prices\":{prices},\"failure_credit_percent\":100}")
}

fn with_new_key(name: Str, keys_path: Str) -> TestClient {
  as_user(name).with_login(the_vendor().post(keys_path, ""))
}

pub fn Parties.upload(self, client: TestClient, entries: [Entry]) -> Reply {
  client.post("{@path}/logs", "\{\"records\":{json.encode(entries)}}")
}

pub fn Parties.rule(
  self,
  client: TestClient,
  action: Str,
  things: [Text],
  reason: Str = "checked",
) -> Reply {
  body = json.object().put("action", action).put("reason", reason)
  list = if action is "settle" | "reopen" { "histories" } else { "records" }
  client.post("{@path}/rulings", body.raw(list, "[{things.join(",")}]").finish())
}

// A history at its current version, as a ruling names it. `field` is "serial" or "chip".
pub fn Parties.named(self, field: Str, id: Str) -> Text {
  history = @audit(if field == "serial" { "units/{id}" } else { "chips/{id}" })
  json.object().put(field, id).put("version", history.text_at("version")).finish()
}

pub fn Parties.report(self, factory: Str) -> Reply { @auditor.get("{@path}/factories/{factory}") }

// What east is told that it's credited.
pub fn Parties.credited(self) -> Int {
  @east.get("{@path}/factories/east").int_at("credited_points")
}

pub fn Parties.log(self, entries: [Entry]) { expect @upload(@east, entries).status() == 200 }

pub fn Parties.audit(self, page: Str) -> Reply { @auditor.get("{@path}/{page}") }

pub fn Parties.expect_counts(self, factory: Str, expected: Counts) {
  report = @audit("factories/{factory}")
  expect report.json_at("counts") == json.encode(expected)
  expect report.int_at("credited_points") == expected.failed_points
}

pub fn Parties.expect_no_contradictions(self) {
  expect @audit("contradictions").int_at("histories.size") == 0
}

// `times` are those of the evidence, as a station in Shenzhen would give them.
pub data ListedKind { kind: Text, times: List<Text> }

// `id` is the chip or the serial number.
pub data Listed { id: Text, contradictions: List<ListedKind> }

// One page of the list of contradictions, and its `next`.
pub fn Parties.list_page(self, query: Str) -> (List<Listed>, Text?) {
  page = json.parse(@audit("contradictions?{query}").body)
  histories = page.at("histories").items().map(history => Listed {
    id: history.at(if history.at("type").text() == "unit" { "serial" } else { "chip" }).text(),
    contradictions: history.at("contradictions").items().map(found => ListedKind {
      kind: found.at("kind").text(),
      times: found.at("evidence").items().map(record => time_of_day(record.at("at").text())),
    }),
  })

  expect histories.all(history => not history.contradictions.is_empty())
  (histories, page.at("next").opt_text())
}

fn time_of_day(at: Str) -> Text {
  local = "{(time.parse(at) else panic("that's no time")) + 8h}"
  copy local[11..16]
}

// The chips and serial numbers on all of the list's pages.
pub fn Parties.listed(self, query: Str = "") -> List<Text> {
  var ids = List<Text>(), from = ""
  loop {
    (histories, next) = @list_page("{query}&from={from}")
    ids.extend(histories.map(history => history.id))
    from = next else return ids
  }
}

// A line for each contradiction on the first page, such as "A passed_after_write_off 10:00 11:00".
pub fn Parties.found(self, query: Str = "") -> List<Text> {
  @list_page(query).0.flat_map(history => {
    history.contradictions.map(found => "{history.id} {found.kind} {found.times.join(" ")}")
  })
}

fn main_after_old_release() -> u8 {
  if OldData.from_name(Env.get("OLD_DATA") else "") is some(old_data) {
    store_old_data(old_data) catch e { panic("the old data wasn't stored: {e}") }
  }

  main.main()
}

// Like `with_server`, for a scene that calls `restart_on_old_data`.
pub fn with_upgradable_server(scene: fn()) {
  scenarios.run(main_after_old_release, settings: ["VENDOR_TOKEN={vendor_token}"], scene)
}

pub fn restart_on_old_data(old_data: OldData) {
  kill()
  start(["OLD_DATA={old_data.name}"])
}

// A start keeps the settings of the one before, so a plain `start([])` could forge old data again.
pub fn start_on_own_data() { start(["OLD_DATA="]) }

pub fn restart() {
  kill()
  start_on_own_data()
}

// Runs the checks after the first start on old data, and again after the next start.
pub fn expect_after_upgrade(old_data: OldData, checks: fn()) {
  restart_on_old_data(old_data)
  checks()
  restart()
  checks()
}
