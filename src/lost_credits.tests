// A factory's lost credits, as the real server lists them, with the replies that the owner expects.
// The last tests compare its pages with the model.
import json
import random
import server/scenarios { Reply, TestClient, anonymous }
import ./contradictions
import ./draws { draw_prices, draw_record }
import ./history { Event, Record }
import ./entries { Entry, of_factory, passed, programmed, replaced, scrapped }
import ./harness { Parties, fresh, restart, the_vendor, with_server }
import ./model
import ./samples { logged, sample_prices }
import ./walks { Step, Walk }

with scenarios

fn scrapped_and_passed(chip: Str) -> List<Entry> {
  [programmed("09:00", chip), scrapped("10:00", chip), passed("11:00", chip)]
}

fn Parties.lost(self, client: TestClient, factory: Str = "east", query: Str = "") -> Reply {
  client.get("{@path}/factories/{factory}/lost-credits{query}")
}

fn Parties.expect_none_lost(self) { expect @lost(@east).body == `{"chips":[]}` }

// The list has only the chip A. Each record of the evidence is its event, chip and time in UTC.
fn expect_only_a(list: Reply, points: Int, evidence: [Str]) {
  expect list.int_at("chips.size") == 1 and not list.contains(`"next"`)
  expect list.text_at("chips.0.chip") == "A" and list.int_at("chips.0.points") == points
  shown = json.parse(list.json_at("chips.0.evidence")).root().items().map(record => {
    "{record.at("event").text()} {record.at("chip").text()} {record.at("at").text()[11..16]}"
  })

  expect shown.join(", ") == evidence.join(", ")
}

test "a scrapped chip is listed once it passes, even after a repeat or a restart" {
  with_server(() => {
    (acme, log) = (fresh(), scrapped_and_passed("A"))
    acme.log(log[..2])
    acme.expect_none_lost()
    expect acme.credited() == 10

    acme.log(log[2..])
    list = acme.lost(acme.east)
    expect acme.credited() == 0
    expect_only_a(list, 10, ["scrapped A 02:00", "test_passed A 03:00"])
    expect list.json_at("chips.0.evidence")
      == acme.audit("chips/A").json_at("contradictions.0.evidence")

    acme.log(log)
    expect acme.lost(acme.east).body == list.body
    restart()
    expect acme.lost(acme.east).body == list.body
  })
}

test "a replaced chip is listed once it passes in another unit, with all that it cost" {
  with_server(() => {
    acme = fresh()
    acme.log([programmed("09:00", "A"), programmed("09:30", "A", level: 2)])
    acme.log([replaced("10:00", "A", "B"), programmed("10:05", "B"), passed("10:10", "B")])
    acme.expect_none_lost()

    acme.log([passed("11:00", "A").under("T")])
    expect_only_a(acme.lost(acme.east), 15, ["chip_replaced B 02:00", "test_passed A 03:00"])
  })
}

test "a scrapped chip is listed once its unit passes with another, whatever the percentage" {
  with_server(() => {
    acme = fresh()
    acme.log(scrapped_and_passed("A")[..2])
    acme.log([programmed("10:30", "B"), passed("11:00", "B")])
    list = acme.lost(acme.east)
    expect_only_a(list, 10, ["scrapped A 02:00", "test_passed B 03:00"])

    terms = `{"prices":[10,15],"failure_credit_percent":0}`
    expect the_vendor().put(acme.path, terms).status() == 200
    expect acme.lost(acme.east).body == list.body
  })
}

test "a chip that cost nothing isn't listed, and nor is one with another contradiction" {
  with_server(() => {
    acme = fresh()
    acme.log(scrapped_and_passed("P")[1..].map(entry => entry.under("U")))
    reworked = [programmed("09:00", "Q"), scrapped("10:00", "Q"), programmed("10:30", "Q")]
    acme.log(reworked.map(entry => entry.under("V")))
    for chip in ["P", "Q"] { expect acme.audit("chips/{chip}").text_at("state") == "open" }
    acme.expect_none_lost()
  })
}

test "a settled chip stays listed, and leaves only while its pass is set aside" {
  with_server(() => {
    (acme, log) = (fresh(), scrapped_and_passed("A"))
    acme.log(log)
    list = acme.lost(acme.east)
    expect list.text_at("chips.0.chip") == "A"
    expect acme.rule(acme.auditor, "settle", [acme.named("chip", "A")]).status() == 201
    (chip, report) = (acme.audit("chips/A"), acme.auditor.get(acme.path))
    expect acme.lost(acme.east).body == list.body
    expect acme.audit("chips/A").body == chip.body
    expect acme.auditor.get(acme.path).body == report.body

    pass = of_factory("east", log[2])
    expect acme.rule(the_vendor(), "set_aside", [pass]).status() == 201
    acme.expect_none_lost()
    expect acme.credited() == 10

    expect acme.rule(the_vendor(), "restore", [pass]).status() == 201
    expect acme.lost(acme.east).body == list.body
  })
}

test "lost credits come in pages, in the order of their chips" {
  with_server(() => {
    acme = fresh()
    for chip in ["C", "A", "B"] {
      acme.log(scrapped_and_passed(chip).map(entry => entry.under("S{chip}")))
    }

    first = acme.lost(acme.east, query: "?limit=2")
    rest = acme.lost(acme.east, query: "?limit=2&from={first.text_at("next")}")
    expect first.int_at("chips.size") == 2 and rest.int_at("chips.size") == 1
    expect first.text_at("chips.0.chip") == "A" and first.text_at("chips.1.chip") == "B"
    expect rest.text_at("chips.0.chip") == "C" and not rest.contains(`"next"`)
    for limit in [0, 201] {
      expect acme.lost(acme.east, query: "?limit={limit}").status() == 400
    }
  })
}

test "the list has the same readers and refusals as the factory's report" {
  with_server(() => {
    (acme, other) = (fresh(), fresh("other"))
    acme.log(scrapped_and_passed("A"))
    for reader in [acme.auditor, the_vendor()] {
      expect_only_a(acme.lost(reader), 10, ["scrapped A 02:00", "test_passed A 03:00"])
    }

    for (client, factory, status) in [
      (acme.west, "east", 403),
      (acme.west, "north", 403),
      (other.auditor, "east", 404),
      (other.east, "east", 404),
      (acme.auditor, "north", 404),
      (anonymous(), "east", 401),
    ] {
      refusal = acme.lost(client, factory)
      expect refusal.status() == status
      expect refusal.body == client.get("{acme.path}/factories/{factory}").body
    }

    expect the_vendor().get("/agreements/nobody/factories/east/lost-credits").status() == 404
  })
}

test "a factory is shown only the evidence that it logged, and an auditor all of it" {
  with_server(() => {
    (acme, both) = (fresh(), ["scrapped A 02:00", "test_passed B 03:00"])
    (east_scraps, east_tests) = (each(false, true), each(false, true))
    var own = List<Str>()
    acme.log([programmed("09:00", "A")])
    for (is_own, entry, shown) in [
      (east_scraps, scrapped("10:00", "A"), both[0]),
      (east_tests, passed("11:00", "B"), both[1]),
    ] {
      expect acme.upload(if is_own { acme.east } else { acme.west }, [entry]).status() == 200
      if is_own { own.push(shown) }
    }

    expect_only_a(acme.lost(acme.east), 10, own)
    for reader in [acme.auditor, the_vendor()] { expect_only_a(acme.lost(reader), 10, both) }
    expect acme.lost(acme.west, "west").body == `{"chips":[]}`
  })
}

test "another factory's scrap and pass of a chip don't take a factory's own from its evidence" {
  with_server(() => {
    (acme, west_is_first) = (fresh(), each(false, true))
    if not west_is_first { acme.log(scrapped_and_passed("A")) }
    wests = [scrapped("09:30", "A"), passed("12:00", "A")]
    expect acme.upload(acme.west, wests).status() == 200
    if west_is_first { acme.log(scrapped_and_passed("A")) }

    expect_only_a(acme.lost(acme.east), 10, ["scrapped A 02:00", "test_passed A 03:00"])
    for reader in [acme.auditor, the_vendor()] {
      expect_only_a(acme.lost(reader), 10, ["scrapped A 01:30", "test_passed A 04:00"])
    }
  })
}

test "another factory's replacement and pass don't take a factory's own from its evidence" {
  with_server(() => {
    acme = fresh()
    acme.log([programmed("09:00", "A"), replaced("10:00", "A", "B")])
    acme.log([passed("11:00", "A").under("T")])
    wests = [replaced("09:30", "A", "C"), passed("12:00", "A").under("T")]
    expect acme.upload(acme.west, wests).status() == 200

    expect_only_a(acme.lost(acme.east), 10, ["chip_replaced B 02:00", "test_passed A 03:00"])
    expect_only_a(acme.lost(acme.auditor), 10, ["chip_replaced C 01:30", "test_passed A 04:00"])
  })
}

test "a factory is shown its own pass of a scrapped unit, though another's came sooner" {
  with_server(() => {
    (acme, pass) = (fresh(), passed("11:00", "B"))
    acme.log(scrapped_and_passed("A")[..2])
    acme.log([programmed("10:30", "B"), pass])
    expect acme.upload(acme.west, [passed("10:45", "Z")]).status() == 200
    expect_only_a(acme.lost(acme.east), 10, ["scrapped A 02:00", "test_passed B 03:00"])
    expect_only_a(acme.lost(acme.auditor), 10, ["scrapped A 02:00", "test_passed Z 02:45"])

    expect acme.rule(the_vendor(), "set_aside", [of_factory("east", pass)]).status() == 201
    expect_only_a(acme.lost(acme.east), 10, ["scrapped A 02:00"])
  })
}

test "each factory that paid for a chip has its own part listed, as late logs move it" {
  with_server(() => {
    acme = fresh()
    acme.log(scrapped_and_passed("A"))
    expect acme.upload(acme.west, [programmed("09:10", "A")]).status() == 200
    expect acme.lost(acme.west, "west").body == `{"chips":[]}`

    expect acme.upload(acme.west, [programmed("09:30", "A", level: 2)]).status() == 200
    expect_only_a(acme.lost(acme.west, "west"), 5, [])
    expect acme.lost(acme.east).int_at("chips.0.points") == 10

    expect acme.upload(acme.west, [programmed("08:00", "A")]).status() == 200
    expect_only_a(acme.lost(acme.west, "west"), 15, [])
    acme.expect_none_lost()
  })
}

// Every page that the factory's own key gets.
fn pages_of(ledger: Ledger, factory: Str, limit: PageSize, max_records: Int) -> List<LostCredits> {
  listing = Listing { agreement: "acme", factory, shows_others: false }
  var pages = List<LostCredits>(), from = ""
  loop {
    page = listing.page(ledger, ListQuery { from, limit }, max_records)
    pages.push(page)
    from = page.next else return pages
  }
}

test "whatever is uploaded, set aside or restored, the pages list the model's lost credits once" {
  set_time_limit(120s)
  var rng = random.new(1), empty_pages = 0, full_pages = 0
  for _ in 0..1_000 {
    log = List.filled_by(rng.below(24), _ => draw_record(edit rng))
    prices = draw_prices(edit rng)
    var ledger = Ledger(), walk = Walk { agreement: "acme", prices }
    for _ in 0..8 {
      records = log.filter(_ => rng.below(3) == 0)
      walk.step(edit ledger, [Step.set_aside, :restore, :upload, :upload][rng.below(4)], records)

      for factory in model.factories {
        limit = 1 + rng.below(3)
        pages = pages_of(ledger, factory, limit, rng.below(30))
        expect pages.flat_map(page => page.chips.map(lost => (copy lost.chip, lost.points)))
          == model.expected_lost_credits(factory, walk.counted(), prices)
        expect pages.all(page => page.chips.size <= limit)
        empty_pages += pages.count(page => page.chips.is_empty() and page.next is not none)
        full_pages += pages.count(page => page.chips.size == limit and page.next is not none)
      }
    }
  }

  // A page doesn't go on looking once it has done its work.
  expect empty_pages > 100 and full_pages > 100
}

// What the chip's own history gives an auditor as the evidence that it's revived, if it is.
pub fn revival_in(log: [Record], chip: Str) -> List<Record>? {
  var ledger = Ledger()
  _ = ledger.add("acme", sample_prices, log)
  found = contradictions.in_chip(chip, ledger.chip_history("acme", chip))
  found.first_where(it => it.kind is :passed_after_write_off)?.evidence
}

test "if a factory's own records revive a chip, it gets the evidence that they would give alone" {
  var rng = random.new(3), shown_own = 0, shown_part = 0
  for _ in 0..2_000 {
    log = List.filled_by(rng.below(40), _ => draw_record(edit rng))
    aside = log.filter(_ => rng.below(6) == 0)
    rest = log.filter(record => not aside.has(record))
    var ledger = Ledger()
    _ = ledger.add("acme", sample_prices, log)
    ledger.set_aside("acme", sample_prices, aside, 1)
    for factory in model.factories {
      for lost in pages_of(ledger, factory, 50, 1_000)[0].chips {
        whole = revival_in(rest, lost.chip) else panic("the chip isn't revived")
        part = whole.filter(record => record.factory == factory)
        alone = revival_in(rest.filter(record => record.factory == factory), lost.chip)
        expect lost.evidence == (alone else part).map(record => record_view(record))
        if alone is none { shown_part += 1 } else if alone != part { shown_own += 1 }
      }
    }
  }

  expect shown_own > 100 and shown_part > 100
}

fn lost_credit(chip: Str, factory: Str) -> List<Record> {
  events = [Event.programmed(1), :scrapped, :passed]
  events.map(event => logged(1, "S{chip}", chip, event, factory))
}

// East's chips are A, B and C, and west's come before, between and after them.
test "however little work a page may do, it doesn't show that another factory has chips" {
  var rng = random.new(2)
  for _ in 0..1_000 {
    var ledger = Ledger()
    log = List.filled_by(rng.below(24), _ => draw_record(edit rng))
    _ = ledger.add("acme", sample_prices, log)
    (limit, max_records) = (1 + rng.below(3), rng.below(30))
    alone = pages_of(ledger, "east", limit, max_records)
    for chip in ["0", "A0", "B0", "C0"] {
      _ = ledger.add("acme", sample_prices, lost_credit(chip, "west"))
    }

    expect pages_of(ledger, "east", limit, max_records) == alone
  }
}

test "a page with chips on it doesn't show that a later one has another contradiction" {
  var ledger = Ledger()
  _ = ledger.add("acme", sample_prices, lost_credit("A", "east") + lost_credit("C", "east"))
  _ = ledger.add("acme", sample_prices, [logged(1, "T", "B", :programmed(1))])
  (limit, max_records) = each((1, 100), (2, 5))
  unflagged = pages_of(ledger, "east", limit, max_records)[0]

  _ = ledger.add("acme", sample_prices, [logged(2, "U", "B", :failed, "west")])
  expect pages_of(ledger, "east", limit, max_records)[0] == unflagged
}
