// Runs the built server on the largest upload and the longest histories that it allows, and kills
// it. It's started in an empty folder, with the program's path in PROGRAM and its address in URL.
import exec
import json { Json }
import settings
import web

const largest_upload = 2_000
const longest_history = 10_000
const vendor_token: Str = "the-token-of-the-vendor"

data Entry { at: Moment, event: Text, station: Text, serial: Text, chip: Text, level: Int? = none }
data Upload is Json { records: List<Entry> }
data Receipt is Json { added: Int }
data Issued is Json { token: Text }
data Counts { new_units: Int, reprogrammings: Int, failed_chips: Int }
data Report is Json { counts: Counts }
data Life is Json { history_size: Int }
data Lives is Json { histories: List<Life> }

// Starts the server, and waits until it says that it's ready.
fn start() -> exec.Child {
  program = settings.program("PROGRAM") else panic("PROGRAM isn't set")
  options = exec.Start {
    output: :pipe,
    error: :inherit,
    env: [exec.Variable { name: "VENDOR_TOKEN", value: vendor_token }],
    overrides: exec.any_environment(),
  }

  :started(server) = exec.start(program, options) else panic("the server didn't start")
  if Exec.stream(server, :output)?.next() is none { panic("the server didn't start") }
  server
}

fn longest(text: Str) -> Text { text.pad_start(64, '0') }

fn entry(second: Int, event: Str, serial: Str, chip: Str) -> Entry {
  Entry {
    at: Moment.from_seconds(1_700_000_000 + second),
    event,
    station: longest("station"),
    serial: longest(serial),
    chip: longest(chip),
    level: if event == "programmed" { 1 } else { none },
  }
}

fn upload(factory: web.Client, log: [Entry]) {
  for records in log.chunks(largest_upload) {
    receipt = factory.post_json<Receipt>("/agreements/acme/logs", json.encode(Upload { records }))
    if receipt.added != records.size { panic("some records weren't added") }
  }
}

fn expect_refusal(factory: web.Client, records: [Entry], status: u16) {
  body = json.encode(Upload { records })
  call = web.Request { method: "POST", body: :bytes("application/json", body) }
  if not (factory.send("/agreements/acme/logs", call) is :response(reply)
      and reply.status == status) {
    panic("an upload wasn't refused with {status}")
  }
}

fn put(vendor: web.Client, path: Url, body: Str) {
  _ = vendor.request(path, web.Request { method: "PUT", body: :bytes("application/json", body) })
}

fn expect_counts(vendor: web.Client, expected: Counts) {
  counts = vendor.get_json<Report>("/agreements/acme").counts
  if counts != expected { panic("the counts are {counts}, and not {expected}") }
}

fn main() {
  url = settings.url("URL") else panic("URL isn't set")
  var server = start()
  vendor = web.Client { site: web.site(url), auth: web.bearer_from_secret(copy vendor_token, url) }
  put(vendor, "/agreements/acme", `{"prices":[10],"failure_credit_percent":2}`)
  put(vendor, "/agreements/acme/factories/east", `{"allowance":1000000}`)
  issued = vendor.post_json<Issued>("/agreements/acme/factories/east/keys", json.object().finish())
  factory = web.Client { site: web.site(url), auth: web.bearer_from_secret(copy issued.token, url) }

  // A station that's stuck on one chip's identifier.
  upload(factory, List.filled_by(longest_history, i => entry(i, "programmed", "S{i}", "-STUCK")))
  expect_refusal(factory, [entry(0, "programmed", "ONE-MORE", "-STUCK")], 409)
  expect_refusal(factory, List.filled(largest_upload + 1, entry(0, "scrapped", "U", "V")), 400)
  expect_counts(vendor, Counts {
    new_units: 1,
    reprogrammings: longest_history - 1,
    failed_chips: 0,
  })

  // The most work that one record can make: a pass that disproves all of a serial number's scraps.
  scrapped = longest_history - 1
  upload(factory, List.filled_by(scrapped, i => entry(0, "programmed", "T{i}", "C{i}")))
  upload(factory, List.filled_by(scrapped, i => entry(1, "scrapped", "SHARED", "C{i}")))
  with_failures = Counts {
    new_units: scrapped + 1,
    reprogrammings: longest_history - 1,
    failed_chips: scrapped,
  }

  expect_counts(vendor, with_failures)
  upload(factory, [entry(2, "test_passed", "SHARED", "C0")])

  _ = exec.stop(server, :kill, 0s)
  server = start()
  expect_counts(vendor, Counts { ..with_failures, failed_chips: 0 })
  unit = vendor.get_json<Life>("/agreements/acme/units/{longest("SHARED")}")
  listed = vendor.get_json<Lives>("/agreements/acme/contradictions?limit=200").histories
  if unit.history_size != longest_history
      or listed.size != 200
      or listed[0].history_size != longest_history {
    panic("a history is missing")
  }

  if exec.stop(server, :term, 10s) is not :exited(0) { panic("the server didn't stop cleanly") }
}
