// Rulings, as the real server takes them, with the replies that the owner expects.
import json
import tasks
import server/scenarios { Reply, TestClient }
import ./counts { Counts }
import ./entries { Entry, failed, of_factory, passed, programmed, replaced, scrapped }
import ./harness { Parties, fresh, restart, the_vendor, with_server }

with scenarios

// A's first pass was scanned with the label of B's unit.
fn wrong_label() -> List<Entry> {
  [
    programmed("09:00", "A"),
    programmed("09:01", "B").under("T"),
    passed("09:10", "A").under("T"),
    passed("09:11", "A"),
  ]
}

fn Parties.act_on(self, action: Str, factory: Str, entry: Entry) -> Int {
  reply = @rule(the_vendor(), action, [of_factory(factory, entry)])
  expect reply.status() == 201
  reply.int_at("id")
}

fn has_field(reply: Reply, name: Str) -> Bool {
  json.parse(reply.body).root().entries().any(entry => entry.name == name)
}

fn expect_refusal(reply: Reply, code: Str, field: Str) {
  expect (reply.status(), reply.text_at("error"), reply.text_at("field")) == (409, code, field)
}

test "a wrongly scanned label is set aside, stays so, and can be restored" {
  with_server(() => {
    (acme, log) = (fresh(), wrong_label())
    acme.log(log)
    expect acme.listed() == ["A", "T"]

    expect acme.act_on("set_aside", "east", log[2]) == 1
    expect acme.listed().is_empty() and acme.listed("state=all").is_empty()
    (unit, east) = (acme.audit("units/T"), acme.audit("factories/east"))
    expect unit.text_at("chip") == "B" and unit.text_at("status") == "untested"
    expect unit.int_at("history_size") == 2 and unit.int_at("history.1.set_aside") == 1
    expect east.int_at("records") == 4 and east.int_at("records_set_aside") == 1
    expect east.int_at("counts.charged_points") == 20

    expect acme.upload(acme.east, log).body == `{"added":0,"repeated":4}`
    restart()
    expect acme.audit("units/T").body == unit.body and acme.listed().is_empty()
    expect acme.audit("factories/east").body == east.body

    expect acme.act_on("restore", "east", log[2]) == 2
    expect acme.listed() == ["A", "T"]
    rulings = acme.audit("rulings")
    expect rulings.int_at("rulings.size") == 2
    expect rulings.text_at("rulings.0.action") == "set_aside"
    expect rulings.text_at("rulings.1.action") == "restore"
  })
}

test "setting a programming aside moves its charge, even beyond an allowance" {
  with_server(() => {
    acme = fresh()
    expect the_vendor().put("{acme.path}/factories/west", `{"allowance":10}`).status() == 200
    (first, upgrade) = (programmed("09:00", "A"), programmed("10:00", "A", level: 2))
    acme.log([first])
    expect acme.upload(acme.west, [upgrade]).status() == 200
    acme.expect_counts("east", Counts { new_units: 1, charged_points: 10 })
    acme.expect_counts("west", Counts { upgrades: 1, charged_points: 5 })

    _ = acme.act_on("set_aside", "east", first)
    acme.expect_counts("east", Counts {})
    acme.expect_counts("west", Counts { new_units: 1, charged_points: 15 })
    expect acme.audit("factories/west").int_at("remaining_points") == -5

    _ = acme.act_on("set_aside", "west", upgrade)
    for factory in ["east", "west"] { acme.expect_counts(factory, Counts {}) }
    (chip, unit) = (acme.audit("chips/A"), acme.audit("units/S"))
    expect chip.int_at("history_size") == 2 and unit.int_at("history_size") == 2
    expect not has_field(chip, "fate")
    expect not has_field(unit, "chip") and not has_field(unit, "status")
  })
}

test "a scrap credit comes back once every later pass is set aside, until another arrives" {
  with_server(() => {
    (acme, passes) = (fresh(), [passed("11:00", "B"), passed("12:00", "B")])
    acme.log([programmed("09:00", "A"), scrapped("10:00", "A")])
    expect acme.upload(acme.west, passes).status() == 200
    for pass in passes {
      expect acme.audit("factories/east").int_at("credited_points") == 0
      _ = acme.act_on("set_aside", "west", pass)
    }

    expect acme.audit("factories/east").int_at("credited_points") == 10
    expect acme.audit("chips/A").text_at("fate") == "written_off"
    acme.expect_no_contradictions()

    expect acme.upload(acme.west, [passed("11:30", "B")]).status() == 200
    expect acme.audit("factories/east").int_at("credited_points") == 0
  })
}

test "a spare is a new unit if its replacement is set aside, or the first chip's programming is" {
  with_server(() => {
    (acme, first, repair) = (fresh(), programmed("09:00", "A"), replaced("10:00", "A", "B"))
    acme.log([first, repair, programmed("10:05", "B"), passed("10:10", "B")])
    _ = acme.act_on("set_aside", "east", repair)
    acme.expect_counts("east", Counts { new_units: 2, charged_points: 20 })
    expect acme.listed() == ["S"]
    expect acme.audit("units/S").text_at("contradictions.0.kind") == "serial_on_two_chips"

    _ = acme.act_on("restore", "east", repair)
    _ = acme.act_on("set_aside", "east", first)
    acme.expect_counts("east", Counts { new_units: 1, charged_points: 10 })
    acme.expect_no_contradictions()
  })
}

test "only the vendor sets records aside, all or none, and in one agreement" {
  with_server(() => {
    (acme, other, log) = (fresh(), fresh("other"), wrong_label())
    for parties in [acme, other] { parties.log(log) }
    pass = of_factory("east", log[2])
    expect acme.rule(acme.auditor, each("set_aside", "restore"), [pass]).status() == 403
    expect acme.rule(acme.east, "set_aside", [pass]).status() == 403
    expect acme.rule(other.auditor, "set_aside", [pass]).status() == 404
    expect acme.rule(the_vendor(), "set_aside", [pass], reason: "").status() == 400
    expect acme.rule(the_vendor(), "set_aside", List.filled(201, pass)).status() == 400
    both = acme.rule(the_vendor(), "set_aside", [pass, of_factory("west", log[2])])
    expect_refusal(both, "not_stored", "records[1]")
    expect acme.audit("factories/east").int_at("records_set_aside") == 0

    respelled = Entry { ..log[2], chip: "a", at: "2026-12-01T01:10:00Z" }
    expect acme.act_on("set_aside", "east", respelled) == 1
    expect acme.listed().is_empty() and other.listed() == ["A", "T"]
    expect other.act_on("set_aside", "east", log[2]) == 1
    for page in ["rulings", "rulings/1"] {
      expect acme.east.get("{acme.path}/{page}").status() == 403
      expect other.auditor.get("{acme.path}/{page}").status() == 404
    }
  })
}

test "a ruling has each record once, and reads back as it was made" {
  with_server(() => {
    (acme, repair) = (fresh(), replaced("10:00", "A", "B"))
    acme.log([repair])
    twice = [of_factory("east", repair), of_factory("east", replaced("10:00", "a", "B"))]
    made = acme.rule(the_vendor(), "set_aside", twice, reason: "x".repeat(1_000))
    expect made.status() == 201 and made.text_at("by") == "vendor"
    expect made.text_at("at").starts_with("2027-03-01T09:") and made.text_at("reason").size == 1_000
    expect made.json_at("records")
      == `[{"at":"2026-12-01T02:00:00.000Z","event":"chip_replaced","factory":"east","station":"one","serial":"S","chip":"B","old_chip":"A"}]`
    expect acme.audit("factories/east").int_at("records_set_aside") == 1

    expect acme.audit("rulings/1").body == made.body
    expect acme.audit("rulings").json_at("rulings.0") == made.body
    for id in ["0", "2", "one"] { expect acme.audit("rulings/{id}").status() == 404 }
    expect the_vendor().get("/agreements/nobody/rulings").status() == 404
  })
}

test "a refusal names the first record at fault" {
  with_server(() => {
    (acme, log) = (fresh(), wrong_label())
    acme.log(log)
    _ = acme.act_on("set_aside", "east", log[2])
    (counted, aside) = (of_factory("east", log[0]), of_factory("east", log[2]))
    for unknown in [
      of_factory("north", log[0]),
      counted.replace(`"level":1`, `"level":3`),
      counted.replace("2026", "2036"),
    ] {
      refused = acme.rule(the_vendor(), "set_aside", [counted, counted, aside, unknown])
      expect_refusal(refused, "nothing_to_do", "records[2]")
      expect_refusal(
        acme.rule(the_vendor(), "restore", [unknown, counted]),
        "not_stored",
        "records[0]",
      )
    }

    expect_refusal(
      acme.rule(the_vendor(), "restore", [aside, counted]),
      "nothing_to_do",
      "records[1]",
    )
    expect acme.rule(the_vendor(), "set_aside", []).status() == 400
    for malformed in [
      json.encode(log[0]),
      counted.replace(`,"level":1`, ""),
      counted.replace(`"level"`, `"x":1,"level"`),
    ] {
      expect acme.rule(the_vendor(), "set_aside", [malformed]).status() == 400
    }

    expect acme.rule(the_vendor(), "set_aside", [counted], reason: "é".repeat(501)).status() == 400
    expect acme.audit("rulings").int_at("rulings.size") == 1
  })
}

test "rulings are listed oldest first, 50 at a time" {
  with_server(() => {
    (acme, record) = (fresh(), programmed("09:00", "A"))
    acme.log([record])
    for i in 0..52 {
      _ = acme.act_on(["set_aside", "restore"][i % 2], "east", record)
    }

    (first, rest) = (acme.audit("rulings"), acme.audit("rulings?skip=50"))
    expect first.int_at("rulings.size") == 50 and first.int_at("rulings.49.id") == 50
    expect rest.int_at("rulings.size") == 2 and rest.int_at("rulings.0.id") == 51
    expect acme.audit("rulings?skip=52").body == `{"rulings":[]}`
  })
}

// `page` is a history's, such as "units/S".
fn Parties.expect_state(self, page: Str, state: Str, ruling: Int?) {
  history = json.parse(@audit(page).body)
  expect history.at("state").text() == state and history.at("ruling").opt_int() == ruling
}

fn Parties.open_and_settled(self) -> (Int, Int) {
  report = @auditor.get(@path)
  (report.int_at("open_contradictions"), report.int_at("settled_contradictions"))
}

test "a settlement lasts until the history changes, and can't be of an old version" {
  with_server(() => {
    acme = fresh()
    acme.log([programmed("09:00", "A")])
    expect acme.upload(acme.west, [programmed("10:00", "B")]).status() == 200
    acme.expect_state("units/S", "open", none)
    first = acme.named("serial", "S")
    settled = acme.rule(acme.auditor, "settle", [first])
    expect settled.status() == 201 and settled.int_at("id") == 1
    expect settled.json_at("histories") == "[{first}]" and not has_field(settled, "records")
    keys = json.parse(the_vendor().get("{acme.path}/keys").body)
    expect keys.at("keys")
        .items()
        .filter(key => key.at("role").text() == "auditor")
        .map(key => key.at("id").text())
      == [settled.text_at("by")]
    expect acme.listed().is_empty() and acme.listed("state=settled") == ["S"]
    expect acme.audit("contradictions?state=settled").int_at("histories.0.ruling") == 1
    expect acme.open_and_settled() == (0, 1)
    for factory in ["east", "west"] {
      acme.expect_counts(factory, Counts { new_units: 1, charged_points: 10 })
    }

    acme.log([programmed("09:00", "A")])
    restart()
    acme.expect_state("units/S", "settled", 1)
    expect acme.named("serial", "S") == first

    expect acme.upload(acme.west, [programmed("08:00", "C")]).status() == 200
    acme.expect_state("units/S", "open", 1)
    expect acme.open_and_settled() == (1, 0)
    expect_refusal(acme.rule(acme.auditor, "settle", [first]), "history_changed", "histories[0]")
    second = acme.named("serial", "S")
    expect acme.rule(acme.auditor, "settle", [second]).int_at("id") == 2
    expect_refusal(acme.rule(acme.auditor, "settle", [second]), "nothing_to_do", "histories[0]")
    expect acme.rule(acme.auditor, "reopen", [second]).int_at("id") == 3
    acme.expect_state("units/S", "open", 3)
  })
}

fn Parties.kinds(self, page: Str) -> List<Text> {
  json.parse(@audit(page).body).at("contradictions").items().map(found => found.at("kind").text())
}

test "another chip's pass opens a settled chip, which stays open when that's set aside" {
  with_server(() => {
    (acme, pass) = (fresh(), passed("11:00", "B"))
    acme.log([programmed("09:00", "A"), scrapped("10:00", "A"), programmed("10:30", "A")])
    chip = acme.named("chip", "A")
    expect acme.rule(acme.auditor, "settle", [chip]).status() == 201
    acme.expect_state("chips/A", "settled", 1)

    acme.log([pass])
    acme.expect_state("chips/A", "open", 1)
    expect acme.kinds("chips/A") == ["passed_after_write_off", "programmed_after_write_off"]

    _ = acme.act_on("set_aside", "east", pass)
    acme.expect_state("chips/A", "open", 1)
    expect acme.kinds("chips/A") == ["programmed_after_write_off"]
    expect_refusal(acme.rule(acme.auditor, "settle", [chip]), "history_changed", "histories[0]")
  })
}

test "settling is all or none, and a refusal names the first history at fault" {
  with_server(() => {
    (acme, other) = (fresh(), fresh("other"))
    acme.log(wrong_label())
    (chip, unit, honest) =
      (acme.named("chip", "a"), acme.named("serial", "T"), acme.named("chip", "B"))
    (unknown, stale) = (chip.replace("chip", "serial"), `{"chip":"B","version":"old"}`)
    for (fault, code) in [
      (unknown, "not_stored"),
      (stale, "history_changed"),
      (honest, "nothing_to_do"),
    ] {
      expect_refusal(
        acme.rule(the_vendor(), "settle", [chip, chip, fault, unknown]),
        code,
        "histories[2]",
      )
    }

    expect_refusal(acme.rule(acme.auditor, "reopen", [chip]), "nothing_to_do", "histories[0]")
    expect acme.rule(acme.east, each("settle", "reopen"), [chip]).status() == 403
    expect acme.rule(other.auditor, "settle", [chip]).status() == 404
    expect acme.open_and_settled() == (2, 0)

    settled = acme.rule(the_vendor(), "settle", [chip, unit, chip.replace(`"a"`, `"A"`)])
    expect settled.text_at("by") == "vendor" and settled.int_at("histories.size") == 2
    expect settled.text_at("histories.0.chip") == "A" and acme.open_and_settled() == (0, 2)

    // With no contradiction left, it has no state.
    _ = acme.act_on("set_aside", "east", wrong_label()[2])
    expect not has_field(acme.audit("chips/A"), "state")
      and not has_field(acme.audit("chips/A"), "ruling")
    expect acme.open_and_settled() == (0, 0)
  })
}

test "a ruling has to name the kind of thing that its action is for" {
  with_server(() => {
    acme = fresh()
    acme.log(wrong_label())
    chip = acme.named("chip", "A")
    for histories in [`{"version":"1"}`, `{"chip":"A"}`, chip.replace("\{", `{"serial":"S",`)] {
      expect acme.rule(acme.auditor, "settle", [histories]).status() == 400
    }

    for size in [0, 201] {
      expect acme.rule(acme.auditor, "settle", List.filled(size, chip)).status() == 400
    }

    for action in ["settle", "set_aside", "forget"] {
      body = json.object().put("action", action).put("reason", "checked").finish()
      both = body.replace(
        "}",
        ",\"histories\":[{chip}],\"records\":[{of_factory("east", wrong_label()[0])}]}",
      )
      for sent in [body, both] {
        expect the_vendor().post("{acme.path}/rulings", sent).status() == 400
      }
    }
  })
}

test "the list is filtered by kind and by factory" {
  with_server(() => {
    acme = fresh()
    acme.log(wrong_label())
    expect acme.upload(acme.west, [passed("09:20", "P").under("U")]).status() == 200
    expect acme.listed("factory=west") == ["P"]
    expect acme.listed("kind=serial_on_two_chips") == ["T"]
    expect acme.listed("factory=west&kind=serial_on_two_chips").is_empty()
    expect acme.listed("factory=east&limit=1") == ["A", "T"]
    expect acme.audit("contradictions?factory=north").status() == 404
    for query in ["kind=wrong", "state=wrong"] {
      expect acme.audit("contradictions?{query}").status() == 400
    }
  })
}

test "a settlement that races with a new record never hides it" {
  with_server(() => {
    acme = fresh()
    acme.log([programmed("09:00", "A"), programmed("10:00", "B")])
    unit = acme.named("serial", "S")
    (settled, uploaded) = simulate(
      only: [],
      () => tasks.all(
        () => acme.rule(acme.auditor, "settle", [unit]),
        () => acme.upload(acme.west, [programmed("11:00", "C")]),
      ),
    )
    expect uploaded.status() == 200 and acme.listed() == ["S"]
    if settled.status() != 201 { expect_refusal(settled, "history_changed", "histories[0]") }
  })
}

// The vendor sends one ruling twice, while a station sends its log again.
fn Parties.set_aside_together(self, log: [Entry]) -> List<Reply> {
  mistakes = log[1..3].map(entry => of_factory("east", entry))
  tasks.map_index(3, i => match i {
    0 => @upload(@east, log)
    else => @rule(the_vendor(), "set_aside", mistakes)
  })
}

test "whatever fails, a ruling is kept whole if it was acknowledged, and is made only once" {
  with_server(() => {
    acme = fresh()
    acme.log(wrong_label())
    replies = simulate(() => acme.set_aside_together(wrong_label()))
    (made, east) = (acme.audit("rulings").int_at("rulings.size"), acme.audit("factories/east"))
    expect replies.count(reply => reply.end is :status(201)) <= made <= 1
    expect east.int_at("records") == 4 and east.int_at("records_set_aside") == 2 * made
    expect east.int_at("counts.charged_points") == 20 - 10 * made

    again = acme.set_aside_together(wrong_label())
    expect again.count(reply => reply.status() == 201) == 1 - made
    acme.expect_counts("east", Counts { new_units: 1, charged_points: 10 })
  })
}

test "a scrap that's set aside stays so if it's sent again, but counts from another station" {
  with_server(() => {
    (acme, scrap) = (fresh(), scrapped("10:00", "A"))
    acme.log([programmed("09:00", "A"), scrap])
    _ = acme.act_on("set_aside", "east", scrap)
    expect acme.upload(acme.east, [scrap]).body == `{"added":0,"repeated":1}`
    expect acme.credited() == 0

    expect acme.upload(acme.east, [Entry { ..scrap, station: "One" }]).int_at("added") == 1
    east = acme.report("east")
    expect east.int_at("records") == 3 and east.int_at("records_set_aside") == 1
    expect acme.credited() == 10
    acme.expect_no_contradictions()
  })
}

test "a late replacement clears a settled unit, which is open once that's set aside" {
  with_server(() => {
    (acme, repair) = (fresh(), replaced("10:00", "A", "B"))
    acme.log([programmed("09:00", "A"), programmed("11:00", "B")])
    expect acme.rule(acme.auditor, "settle", [acme.named("serial", "S")]).int_at("id") == 1

    acme.log([repair])
    expect acme.open_and_settled() == (0, 0) and acme.listed("state=all").is_empty()
    expect acme.credited() == 10

    _ = acme.act_on("set_aside", "east", repair)
    acme.expect_state("units/S", "open", 1)
    expect acme.credited() == 0
  })
}

test "a chip and a unit with the same name are listed, settled and opened apart" {
  with_server(() => {
    acme = fresh()
    (chip, unit) = ("X chip_with_two_serials 09:00 09:20", "X serial_on_two_chips 09:00 09:10")
    acme.log([programmed("09:00", "X").under("X"), programmed("09:10", "Y").under("X")])
    acme.log([programmed("09:20", "X").under("T")])
    next = acme.audit("contradictions?limit=1").text_at("next")
    expect acme.found("limit=1") == [chip] and acme.found("limit=1&from={next}") == [unit]

    expect acme.rule(acme.auditor, "settle", [acme.named("chip", "X")]).status() == 201
    acme.log([failed("10:00", "Y").under("X")])
    expect acme.found() == [unit] and acme.found("state=settled") == [chip]

    pages = ["", "/chips/X", "/units/X", "/contradictions?state=all", "/rulings"]
    before = pages.map(page => copy acme.auditor.get("{acme.path}{page}").body)
    restart()
    expect pages.map(page => copy acme.auditor.get("{acme.path}{page}").body) == before
    acme.expect_state("chips/X", "settled", 1)
    acme.expect_state("units/X", "open", none)
    expect acme.audit("chips/X").text_at("version") == "2-0-2"
    expect acme.audit("units/X").text_at("version") == "3-0-1"
  })
}

test "another factory's pass is in a scrapped chip's history, until it's set aside" {
  with_server(() => {
    (acme, pass) = (fresh(), passed("11:00", "Z"))
    acme.log([programmed("09:00", "A"), scrapped("10:00", "A")])
    expect acme.upload(acme.west, [pass]).status() == 200
    expect acme.listed("factory=west") == ["A", "Z", "S"]
    expect acme.listed("factory=east") == ["A", "S"]
    expect acme.audit("chips/A").int_at("history_size") == 3

    _ = acme.act_on("set_aside", "west", pass)
    expect acme.listed("state=all").is_empty()
    expect acme.audit("chips/A").int_at("history_size") == 2 and acme.credited() == 10
  })
}
