// Compares what the real server tells factories and auditors with the model in model.tests, as logs
// arrive, rulings are made, terms change, the power fails and the server starts on an earlier
// release's data.
import format
import json { Json }
import random
import server/scenarios { TestClient, power_loss }
import ./draws { draw_prices, draw_record }
import ./entries { Entry, of_factory }
import ./harness { Parties, agree, restart_on_old_data, start_on_own_data, the_vendor }
import ./harness { with_upgradable_server }
import ./history { Record }
import ./history_ids { Subject }
import ./lost_credits { revival_in }
import ./model { Facts, factories, level_of }
import ./record_views { RecordView, record_view }
import ./terms { Prices }

with scenarios

// What the server should know of one agreement. Only the first `levels` of the prices are agreed so
// far, and the allowances are in the order of `factories`.
data Customer {
  parties: Parties,
  prices: Prices,
  levels: Size = 2,
  percent_hundredths: Int = 5_000,
  allowances: List<Int> = [1000, 1000],
  log: List<Record> = [],
  aside: List<Record> = [],
  // How each history that's settled stood then.
  settled: Map<(Subject, Text), Facts> = Map(),
  rulings: Int = 0,
}

fn Customer.counted(self) -> List<Record> { @log.filter(record => not @aside.has(record)) }

fn Customer.facts(self, subject: Subject, id: Str) -> Facts {
  model.facts_of(subject, id, @log, @aside)
}

fn Customer.open_changed_histories(edit self) {
  for ((subject, id), facts) in @settled.map((history, facts) => (history, facts)) {
    if facts != @facts(subject, id) { _ = @settled.swap_remove((subject, id)) }
  }
}

fn terms_json(prices: [Int], hundredths: Int) -> Text {
  percent = "{hundredths / 100}.{(hundredths % 100).zero_pad(2)}"
  "\{\"prices\":{json.encode(prices)},\"failure_credit_percent\":{percent}}"
}

fn new_customer(name: Str, edit rng: random.Rng) -> Customer {
  prices = draw_prices(edit rng)
  Customer { parties: agree(name, terms_json(prices[..2], 5_000)), prices }
}

// Some stations write their identifiers in lower case.
fn entry_for(record: Record, is_lower: Bool) -> Entry {
  Entry {
    at: "{record.at}",
    station: record.station,
    serial: spelled(record.serial, is_lower),
    chip: spelled(record.chip, is_lower),
    event: match record.event {
      :programmed(_) => "programmed"
      :replaced(_) => "chip_replaced"
      :failed => "test_failed"
      :passed => "test_passed"
      :scrapped => "scrapped"
    },
    level: if record.event is :programmed(level) { Int(level) } else { none },
    old_chip: if record.event is :replaced(chip) { spelled(chip, is_lower) } else { none },
  }
}

fn spelled(marking: Str, is_lower: Bool) -> Text {
  if is_lower { marking.lower_ascii() } else { marking }
}

fn Customer.client(self, factory: Str) -> TestClient {
  if factory == "east" { @parties.east } else { @parties.west }
}

// The batch may repeat earlier records, or have a level that isn't agreed yet.
fn Customer.upload(edit self, edit rng: random.Rng) {
  factory = factories[rng.below(2)]
  var batch = @log.filter(record => record.factory == factory and rng.below(4) == 0)
  for _ in 0..=rng.below(2) { batch.push(Record { ..draw_record(edit rng), factory }) }

  is_lower = rng.below(2) == 0
  reply = @parties.upload(@client(factory), batch.map(record => entry_for(record, is_lower)))
  if batch.any(record => level_of(record) > @levels) {
    expect reply.status() == 400
    return
  }

  known = @log.size
  for record in batch { @log.push_unique(record) }
  expect reply.int_at("added") == @log.size - known
  expect reply.int_at("repeated") == batch.size - (@log.size - known)
}

// It names one or two records, and is refused if either is already as it asks.
fn Customer.rule_on_records(edit self, edit rng: random.Rng) {
  if @log.is_empty() { return }
  records = List.filled_by(1 + rng.below(2), _ => @log[rng.below(@log.size)])
  is_restore = @aside.has(records[0])
  entries = records.map(it => of_factory(it.factory, entry_for(it, rng.below(2) == 0)))
  reply = @parties.rule(the_vendor(), if is_restore { "restore" } else { "set_aside" }, entries)
  if records.any(record => @aside.has(record) != is_restore) {
    expect reply.text_at("error") == "nothing_to_do"
    return
  }

  @rulings += 1
  expect reply.int_at("id") == @rulings
  @aside.retain(record => not records.has(record))
  if not is_restore { @aside.extend(Set.of(records).keys()) }
}

fn Customer.settle_or_reopen(edit self, edit rng: random.Rng) {
  flagged = model.histories().filter(((subject, id)) => not @facts(subject, id).kinds.is_empty())
  (subject, id) = rng.choice(flagged) else return
  action = if @settled.swap_remove((subject, id)) is none {
    @settled[(subject, id)] = @facts(subject, id)
    "settle"
  } else {
    "reopen"
  }

  named = @parties.named(if subject is :unit { "serial" } else { "chip" }, id)
  @rulings += 1
  expect @parties.rule(@parties.auditor, action, [named]).int_at("id") == @rulings
}

fn Customer.change_terms(edit self, edit rng: random.Rng) {
  if rng.below(2) == 0 { @levels = @prices.size }
  @percent_hundredths = [0, 250, 3_333, 5_000, 10_000][rng.below(5)]
  terms = terms_json(@prices[..@levels], @percent_hundredths)
  expect the_vendor().put(@parties.path, terms).status() == 200
}

// Any list will do until there's a record. From then on, it has to begin with the agreed prices.
fn Customer.replace_prices(edit self, edit rng: random.Rng) {
  (prices, levels) = (draw_prices(edit rng), 1 + rng.below(3))
  reply = the_vendor().put(@parties.path, terms_json(prices[..levels], @percent_hundredths))
  if not @log.is_empty() and (levels < @levels or prices[..@levels] != @prices[..@levels]) {
    expect reply.status() == 409
    return
  }

  expect reply.status() == 200
  @prices = prices
  @levels = levels
}

// It's small, so that factories often run out.
fn Customer.change_allowance(edit self, edit rng: random.Rng) {
  index = rng.below(2)
  @allowances[index] = rng.below(60)
  body = json.object().put("allowance", @allowances[index]).finish()
  expect the_vendor().put("{@parties.path}/factories/{factories[index]}", body).status() == 200
}

// Credit and room are counted out a point and a unit at a time, with no division to get wrong.
fn Customer.expected_report(self, index: Size) -> Text {
  (factory, allowance) = (factories[index], @allowances[index])
  counts = model.expected_counts(factory, @counted(), @prices)
  var credit = 0, may_build = List<Text>()
  while credit < counts.failed_points
      and (credit + 1) * 10_000 <= counts.charged_points * @percent_hundredths {
    credit += 1
  }

  remaining = allowance - counts.charged_points + credit
  for level in 1..=@levels {
    var price = @prices[level - 1], units = 0
    while (units + 1) * price <= remaining { units += 1 }
    may_build.push(
      json.object().put("level", level).put("price", price).put("units", units).finish()
    )
  }

  json.object()
    .put("factory", factory)
    .put("allowance", allowance)
    .put("records", @log.count(record => record.factory == factory))
    .put("records_set_aside", @aside.count(record => record.factory == factory))
    .put("counts", counts)
    .put("credited_points", credit)
    .put("remaining_points", remaining)
    .raw("may_build", "[{may_build.join(",")}]")
    .finish()
}

fn Customer.expected_contradictions(self, is_settled: Bool) -> List<Text> {
  model.histories()
    .filter(history => @settled.has(history) == is_settled)
    .flat_map(((subject, id)) => @facts(subject, id).kinds.map(kind => "{id} {kind}"))
}

fn Customer.listed_contradictions(self, query: Str) -> List<Text> {
  (histories, _) = @parties.list_page(query)
  histories.flat_map(history => history.contradictions.map(found => "{history.id} {found.kind}"))
}

data Shown is Json { record: format.Flat<RecordView> }

// The evidence is what the chip's history has. A factory gets just what it logged of that, unless
// its own records would revive the chip alone.
fn Customer.expected_lost_credits(self, factory: Str, is_auditor: Bool) -> Text {
  entries = model.expected_lost_credits(factory, @counted(), @prices).map(((chip, points)) => {
    history = json.parse(@parties.audit("chips/{chip}").body)
    contradictions = history.at("contradictions").items()
    revival = contradictions.first_where(it => it.at("kind").text() == "passed_after_write_off")
      else panic("the chip isn't revived")
    var evidence = revival.at("evidence")
      .items()
      .filter(record => is_auditor or record.at("factory").text() == factory)
      .map(record => "{record.json()}")
    own = @counted().filter(record => record.factory == factory)
    if not is_auditor and revival_in(own, chip) is some(alone) {
      evidence =
        alone.map(record => json.encode(Shown { record: format.Flat(record_view(record)) }))
    }

    entry = json.object().put("chip", chip).put("points", points)
    entry.raw("evidence", "[{evidence.join(",")}]").finish()
  })

  "\{\"chips\":[{entries.join(",")}]}"
}

fn Customer.expect_replies(self) {
  overview = @parties.auditor.get(@parties.path)
  for index, factory in factories {
    lost = "{@parties.path}/factories/{factory}/lost-credits"
    expect @client(factory).get(lost).body == @expected_lost_credits(factory, is_auditor: false)
    expect @parties.auditor.get(lost).body == @expected_lost_credits(factory, is_auditor: true)

    expected = @expected_report(index)
    expect @client(factory).get("{@parties.path}/factories/{factory}").body == expected
    expect overview.json_at("factories.{index}") == expected
  }

  for total in json.parse(overview.body).at("counts").entries() {
    expect total.value.int()
      == overview.int_at("factories.0.counts.{total.name}")
        + overview.int_at("factories.1.counts.{total.name}")
  }

  expect @listed_contradictions("") == @expected_contradictions(is_settled: false)
  expect @listed_contradictions("state=settled") == @expected_contradictions(is_settled: true)
  flagged = model.histories().count(((subject, id)) => not @facts(subject, id).kinds.is_empty())
  expect overview.int_at("open_contradictions") == flagged - @settled.size
  expect overview.int_at("settled_contradictions") == @settled.size
}

test "whatever happens between uploads, factories and auditors are told what the model says" (
  seed: u64,
) {
  set_time_limit(120s)
  with_upgradable_server(() => {
    var rng = random.new(seed)
    var customers = [new_customer("acme", edit rng), new_customer("acme-two", edit rng)]
    for _ in 0..36 {
      edit customer = customers[rng.below(2)]
      match rng.below(16) {
        0 => customer.change_terms(edit rng)
        1 => customer.change_allowance(edit rng)
        2 => {
          power_loss()
          start_on_own_data()
        }
        3 => restart_on_old_data(
          if rng.below(3) == 0 { :edition_0_all_right } else { :edition_0_all_wrong }
        )
        4 | 5 => customer.rule_on_records(edit rng)
        6 | 7 | 8 => customer.settle_or_reopen(edit rng)
        9 | 10 => customer.replace_prices(edit rng)
        else => customer.upload(edit rng)
      }

      customer.open_changed_histories()
      for each_customer in customers { each_customer.expect_replies() }
    }
  })
}
