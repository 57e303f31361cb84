// What the scripts use to drive the built server. Its path is in PROGRAM, and its address in URL.
import exec
import format
import json { Json }
import settings
import web

pub const largest_upload = 2_000
pub const longest_history = 10_000
pub const largest_ruling = 200
const vendor_token: Str = "the-token-of-the-vendor"

pub data Entry {
  at: Moment,
  event: Text,
  station: Text,
  serial: Text,
  chip: Text,
  level: Int? = none,
  old_chip: Text? = none,
}

data Upload is Json { records: List<Entry> }
data Receipt is Json { added: Int }
data Issued is Json { token: Text }
pub data Counts { new_units: Int, reprogrammings: Int, failed_chips: Int }
data Report is Json { counts: Counts }
pub data History is Json { history_size: Int, version: Text }
pub data Contradiction { kind: Text }
pub data Unit is Json { chip: Text, contradictions: List<Contradiction> }
pub data HistoryList is Json { histories: List<History>, next: Text? }
data Evidence { factory: Text }
data LostCredit { chip: Text, evidence: List<Evidence> }
data LostCredits is Json { chips: List<LostCredit>, next: Text? }

// Starts the server, and waits until it says that it's ready.
pub fn start() -> exec.Child {
  program = settings.program("PROGRAM") else panic("PROGRAM isn't set")
  options = exec.Start {
    output: :pipe,
    error: :inherit,
    env: [exec.Variable { name: "VENDOR_TOKEN", value: vendor_token }],
    overrides: exec.any_environment(),
  }

  :started(server) = exec.start(program, options) else panic("the server didn't start")
  if Exec.stream(server, :output)?.next() is none { panic("the server didn't start") }
  server
}

pub fn longest(text: Str) -> Text { text.pad_start(64, '0') }

pub fn entry(second: Int, event: Str, serial: Str, chip: Str) -> Entry {
  Entry {
    at: Moment.from_seconds(1_700_000_000 + second),
    event,
    station: longest("station"),
    serial: longest(serial),
    chip: longest(chip),
    level: if event == "programmed" { 1 } else { none },
  }
}

pub fn replacement(serial: Str, old_chip: Str, chip: Str) -> Entry {
  Entry { ..entry(0, "chip_replaced", serial, chip), old_chip: longest(old_chip) }
}

pub fn upload(factory: web.Client, log: [Entry]) {
  for records in log.chunks(largest_upload) {
    receipt = factory.post_json<Receipt>("/agreements/acme/logs", json.encode(Upload { records }))
    if receipt.added != records.size { panic("some records weren't added") }
  }
}

data NamedRecord { factory: Text, entry: format.Flat<Entry> }
pub data NamedChip { chip: Text, version: Text }

data Ruling is Json {
  action: Text,
  reason: Text,
  records: List<NamedRecord>? = none,
  histories: List<NamedChip>? = none,
}

data Ruled is Json { id: Int }

fn rule(vendor: web.Client, ruling: Ruling) {
  _ = vendor.post_json<Ruled>("/agreements/acme/rulings", json.encode(ruling))
}

fn longest_reason() -> Text { "r".repeat(1_000) }

pub fn rule_on_records(vendor: web.Client, action: Str, log: [Entry]) {
  for part in log.chunks(largest_ruling) {
    records = part.map(it => NamedRecord { factory: "east", entry: format.Flat(it) })
    rule(vendor, Ruling { action, reason: longest_reason(), records })
  }
}

pub fn settle_chips(vendor: web.Client, chips: [Text]) {
  var histories = List<NamedChip>()
  for chip in chips.map(it => longest(it)) {
    version = vendor.get_json<History>("/agreements/acme/chips/{chip}").version
    histories.push(NamedChip { chip, version })
  }

  rule(vendor, Ruling { action: "settle", reason: longest_reason(), histories })
}

// How many histories are on all of the list's pages.
pub fn count_listed(vendor: web.Client, state: Str, factory: Str = "") -> Int {
  var listed = 0, from = ""
  loop {
    page = vendor.get_json<HistoryList>(
      "/agreements/acme/contradictions?state={state}&factory={factory}&from={from}"
    )
    listed += page.histories.size
    from = page.next else return listed
  }
}

pub fn expect_kinds(vendor: web.Client, chip: Str, expected: [Str]) {
  found = vendor.get_json<Unit>("/agreements/acme/chips/{longest(chip)}").contradictions
  kinds = found.map(it => it.kind).join(" ")
  if kinds != expected.join(" ") { panic("{chip} has the contradictions {kinds}") }
}

// The largest pages of the factory's lost credits have to list the chips C0, C1 and so on, in
// order, each with two of its own records.
pub fn expect_lost_credits(factory: web.Client, count: Size) {
  var listed = List<Text>(), from = ""
  loop {
    page = factory.get_json<LostCredits>(
      "/agreements/acme/factories/east/lost-credits?limit=200&from={from}"
    )
    if page.chips.any(lost => lost.evidence.count(it => it.factory == "east") != 2) {
      panic("some evidence is missing")
    }

    listed.extend(page.chips.map(lost => lost.chip))
    from = page.next else break
  }

  if listed != List.filled_by(count, i => longest("C{i}")).sorted() {
    panic("the {listed.size} lost credits aren't the {count} that were expected")
  }
}

pub fn expect_refusal(factory: web.Client, records: [Entry], status: u16) {
  body = json.encode(Upload { records })
  call = web.Request { method: "POST", body: :bytes("application/json", body) }
  if not (factory.send("/agreements/acme/logs", call) is :response(reply)
      and reply.status == status) {
    panic("an upload wasn't refused with {status}")
  }
}

fn put(vendor: web.Client, path: Url, body: Str) {
  _ = vendor.request(path, web.Request { method: "PUT", body: :bytes("application/json", body) })
}

pub fn expect_counts(vendor: web.Client, expected: Counts) {
  counts = vendor.get_json<Report>("/agreements/acme").counts
  if counts != expected { panic("the counts are {counts}, and not {expected}") }
}

// Sets up the agreement acme, and returns clients for the vendor and the factory east.
pub fn agree() -> (web.Client, web.Client) {
  vendor = client_with(vendor_token)
  put(vendor, "/agreements/acme", `{"prices":[10],"failure_credit_percent":2}`)
  put(vendor, "/agreements/acme/factories/east", `{"allowance":1000000}`)
  put(vendor, "/agreements/acme/factories/west", `{"allowance":0}`)
  (vendor, client_for(vendor, "east"))
}

pub fn client_for(vendor: web.Client, factory: Str) -> web.Client {
  issued =
    vendor.post_json<Issued>("/agreements/acme/factories/{factory}/keys", json.object().finish())
  client_with(issued.token)
}

fn client_with(take token: Text) -> web.Client {
  url = settings.url("URL") else panic("URL isn't set")
  web.Client { site: web.site(url), auth: web.bearer_from_secret(token, url) }
}
