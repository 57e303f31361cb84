// The lives of single units, as stations log them, and what the real server then says of each.
import json
import server/scenarios
import ./counts { Counts }
import ./entries { Entry, failed, of_factory, passed, programmed, replaced, scrapped }
import ./harness { Parties, agree, fresh, restart_on_old_data, the_vendor, with_server }
import ./harness { expect_after_upgrade, restart, with_upgradable_server }
import ./state { OldData }

with scenarios

// `date` is what the tester's clock said.
fn scrap_and_pass(date: Str) -> List<Entry> {
  pass = Entry { at: "{date}+08:00", station: "two", chip: "A", event: "test_passed" }
  [programmed("09:00", "A"), scrapped("10:00", "A"), pass]
}

const one_failed_unit = Counts {
  new_units: 1,
  charged_points: 10,
  failed_chips: 1,
  failed_points: 10,
}

fn Parties.expect_early_pass(self) {
  listed = @audit("contradictions")
  expect listed.int_at("histories.size") == 1 and listed.text_at("histories.0.chip") == "A"
  expect listed.int_at("histories.0.contradictions.size") == 1
  found = "histories.0.contradictions.0"
  expect listed.text_at("{found}.kind") == "passed_before_programming"
  expect listed.int_at("{found}.evidence.size") == 2
  expect listed.text_at("{found}.evidence.0.event") == "test_passed"
  expect listed.text_at("{found}.evidence.1.event") == "programmed"
  @expect_counts("east", one_failed_unit)
}

test "a pass that's dated over a day before the chip was programmed is shown, and costs nothing" {
  with_server(() => {
    acme = fresh()
    acme.log(scrap_and_pass(each("2000-01-01T00:07:00", "2026-11-30T08:59:59")))
    acme.expect_early_pass()
  })
}

test "a pass that's dated just a day before the chip was programmed isn't flagged" {
  with_server(() => {
    acme = fresh()
    acme.log(scrap_and_pass("2026-11-30T09:00:00"))
    acme.expect_no_contradictions()
    acme.expect_counts("east", one_failed_unit)
  })
}

// The unit's first chip was programmed and failed, and it then passed with this one.
fn Parties.expect_one_repair(self, chip: Str) {
  @expect_no_contradictions()
  unit = @audit("units/S")
  expect unit.text_at("chip") == chip and unit.text_at("status") == "passed"
  expect unit.int_at("contradictions.size") == 0 and unit.int_at("history_size") == 5
  @expect_counts("east", Counts { ..one_failed_unit, replacement_chips: 1, charged_points: 20 })
}

fn two_repairs_at_once() -> List<Entry> {
  [
    programmed("09:00", "C3"),
    replaced("10:00", "C3", "C2"),
    replaced("10:00", "C2", "C1"),
    programmed("10:05", "C1"),
    passed("10:10", "C1"),
  ]
}

test "two replacements with the same time are read in the order that links them" {
  with_server(() => {
    acme = fresh()
    acme.log(two_repairs_at_once())
    acme.expect_one_repair("C1")
  })
}

// The last record says that this chip replaced the unit's first.
fn repair_and_another_scan(chip: Str) -> List<Entry> {
  [
    programmed("09:00", "D1"),
    replaced("10:00", "D1", "D2"),
    programmed("10:05", "D2"),
    passed("10:10", "D2"),
    replaced("10:20", "D1", chip),
  ]
}

test "a replacement that's scanned twice is kept, and changes nothing" {
  with_server(() => {
    acme = fresh()
    acme.log(repair_and_another_scan("D2"))
    acme.expect_one_repair("D2")
    expect acme.audit("factories/east").int_at("records") == 5
  })
}

test "a second replacement of the same chip by another is still flagged" {
  with_server(() => {
    acme = fresh()
    acme.log(repair_and_another_scan("D3"))
    listed = acme.audit("contradictions")
    expect listed.int_at("histories.size") == 1 and listed.text_at("histories.0.serial") == "S"
    expect listed.text_at("histories.0.contradictions.0.kind") == "serial_on_two_chips"
  })
}

fn dead_first_chip() -> List<Entry> {
  [replaced("10:00", "A", "B"), programmed("10:05", "B"), passed("10:10", "B")]
}

// The unit's history and the chip's own agree about the chip's only programming.
fn Parties.expect_work(self, chip: Str, work: Str) {
  for page in ["units/S", "chips/{chip}"] {
    records = json.parse(@audit(page).body)
      .at("history")
      .items()
      .filter(it => it.at("chip").text() == chip and it.at("event").text() == "programmed")
      .map(it => it.at("work").text())
    expect records == [work]
  }
}

fn Parties.expect_new_unit(self) {
  @expect_counts("east", Counts { new_units: 1, charged_points: 10 })
  @expect_work("B", "new_unit")
  @expect_no_contradictions()
}

test "a unit whose first chip was dead is a new unit" {
  with_server(() => {
    acme = fresh()
    acme.log(dead_first_chip())
    acme.expect_new_unit()
  })
}

test "another factory's log, early or late, can show that the first chip wasn't dead" {
  with_server(() => {
    (acme, is_late) = (fresh(), each(true, false))
    if is_late { acme.log(dead_first_chip()) }
    expect acme.upload(acme.west, [programmed("09:00", "A")]).status() == 200
    if not is_late { acme.log(dead_first_chip()) }

    acme.expect_counts("west", one_failed_unit)
    acme.expect_counts("east", Counts { replacement_chips: 1, charged_points: 10 })
    acme.expect_work("B", "replacement_chip")
  })
}

test "after two dead chips the third is the new unit, and the fourth is a replacement" {
  with_server(() => {
    acme = fresh()
    acme.log([
      replaced("10:00", "A", "B"),
      replaced("11:00", "B", "C"),
      programmed("11:05", "C"),
      replaced("12:00", "C", "D"),
      programmed("12:05", "D"),
    ])
    acme.expect_counts("east", Counts {
      ..one_failed_unit,
      replacement_chips: 1,
      charged_points: 20,
    })

    acme.expect_work("C", "new_unit")
    acme.expect_work("D", "replacement_chip")
    acme.expect_no_contradictions()
  })
}

test "an earlier release's data opens with the answers of a fresh upload, and then stays so" {
  with_upgradable_server(() => {
    (dead, tied, early, twice) = (fresh("dead"), fresh("tied"), fresh("early"), fresh("twice"))
    dead.log(dead_first_chip())
    tied.log(two_repairs_at_once())
    early.log(scrap_and_pass("2000-01-01T00:07:00"))
    twice.log(repair_and_another_scan("D2"))
    expect_after_upgrade(:edition_0_all_wrong, () => {
      dead.expect_new_unit()
      tied.expect_one_repair("C1")
      early.expect_early_pass()
      twice.expect_one_repair("D2")
    })
  })
}

test "a restart leaves each agreement's points at its own prices" {
  with_upgradable_server(() => {
    (_, bolt) = (fresh("acme"), fresh("bolt", "[40,60]"))
    bolt.log([
      programmed("09:00", "A"),
      programmed("09:30", "B"),
      replaced("10:00", "A", "B"),
      replaced("10:01", "B", "A"),
      passed("10:10", "A"),
    ])
    counts = Counts {
      new_units: 1,
      replacement_chips: 1,
      charged_points: 80,
      failed_chips: 1,
      failed_points: 40,
    }

    bolt.expect_counts("east", counts)
    restart()
    bolt.expect_counts("east", counts)
    for old_data in [OldData.edition_0_all_right, :edition_0_all_wrong] {
      restart_on_old_data(old_data)
      bolt.expect_counts("east", counts)
    }
  })
}

fn ten_programmings() -> List<Entry> { List.filled_by(10, i => programmed("09:0{i}", "A")) }

test "a chip's eleventh programming is shown, whoever logs it, and costs nothing" {
  with_server(() => {
    (acme, log) = (fresh(), ten_programmings() + [passed("10:00", "A")])
    for _ in 0..2 {
      acme.log(log)
      acme.expect_no_contradictions()
    }

    expect acme.upload(acme.west, [programmed("09:30", "A")]).status() == 200
    for query in ["", "kind=programmed_too_often"] {
      expect acme.found(query) == ["A programmed_too_often 09:00 09:30"]
    }

    acme.expect_counts("east", Counts { new_units: 1, reprogrammings: 9, charged_points: 10 })
    acme.expect_counts("west", Counts { reprogrammings: 1 })

    expect acme.rule(the_vendor(), "set_aside", [of_factory("east", log[5])]).status() == 201
    expect acme.found("state=all").is_empty()
  })
}

test "a hundred units that are logged as one chip and serial number are shown" {
  with_server(() => {
    acme = fresh()
    for round in 0..100 {
      minute = "{10 + round / 60}:{(round % 60).zero_pad(2)}"
      acme.log([programmed(minute, "A"), passed(minute, "A")])
    }

    expect acme.found() == ["A programmed_too_often 10:00 10:10"]
    acme.expect_counts("east", Counts { new_units: 1, reprogrammings: 99, charged_points: 10 })
  })
}

fn put_back() -> List<Entry> {
  [
    programmed("09:00", "A"),
    passed("09:10", "A"),
    replaced("10:00", "A", "B"),
    replaced("11:00", "B", "A"),
  ]
}

test "a chip that's put back is shown and stays credited, until it passes or is scrapped" {
  with_server(() => {
    (acme, pass) = (fresh(), passed("12:00", "A"))
    acme.log(put_back())
    for query in ["", "kind=fitted_after_write_off"] {
      expect acme.found(query) == ["A fitted_after_write_off 10:00 11:00"]
    }

    acme.expect_counts("east", one_failed_unit)
    expect acme.east.get("{acme.path}/factories/east/lost-credits").body == `{"chips":[]}`
    first = acme.named("chip", "A")

    acme.log([pass])
    expect acme.found() == ["A passed_after_write_off 10:00 12:00"]
    acme.expect_counts("east", Counts { new_units: 1, charged_points: 10 })
    second = acme.named("chip", "A")

    expect acme.rule(the_vendor(), "set_aside", [of_factory("east", pass)]).status() == 201
    expect acme.found() == ["A fitted_after_write_off 10:00 11:00"]
    expect not [first, second].has(acme.named("chip", "A"))

    acme.log([scrapped("13:00", "A")])
    acme.expect_no_contradictions()
    acme.expect_counts("east", one_failed_unit)
  })
}

test "a scrapped chip that's fitted to another unit is shown, and stays credited" {
  with_server(() => {
    acme = fresh()
    acme.log([programmed("09:00", "A"), scrapped("10:00", "A")])
    expect acme.upload(acme.west, [replaced("11:00", "D", "A").under("T")]).status() == 200
    expect acme.found()
      == ["A chip_with_two_serials 09:00 11:00", "A fitted_after_write_off 10:00 11:00"]
    acme.expect_counts("east", one_failed_unit)
  })
}

test "a chip that's fitted and taken out at one instant isn't shown" {
  with_server(() => {
    acme = fresh()
    acme.log([programmed("09:00", "A"), replaced("10:00", "A", "B"), replaced("10:00", "B", "C")])
    acme.expect_no_contradictions()
  })
}

// Only a ruling can store a settlement, so corrections.tests has those that were of fewer kinds.
test "data from before two kinds were known opens with them flagged, and the same points" {
  with_upgradable_server(() => {
    (first, second) = (fresh("first"), fresh("second"))
    first.log(put_back())
    second.log(ten_programmings() + [programmed("09:10", "A").under("T")])
    second.log([programmed("09:00", "C"), programmed("09:10", "D")].map(it => it.under("U")))
    unit = second.named("serial", "U")
    expect second.rule(second.auditor, "settle", [unit]).status() == 201

    expect_after_upgrade(:edition_1, () => {
      expect first.found() == ["A fitted_after_write_off 10:00 11:00"]
      first.expect_counts("east", one_failed_unit)
      expect second.found()
        == ["A chip_with_two_serials 09:00 09:10", "A programmed_too_often 09:00 09:10"]
      expect second.found("state=settled") == ["U serial_on_two_chips 09:00 09:10"]
      expect second.named("serial", "U") == unit
      second.expect_counts("east", Counts { new_units: 3, reprogrammings: 10, charged_points: 30 })
    })
  })
}

test "the list isn't filtered by a factory that the agreement doesn't have" {
  with_server(() => {
    (acme, other) = (fresh(), fresh("other"))
    expect the_vendor().put("{other.path}/factories/north", `{"allowance":1000}`).status() == 201
    acme.log([programmed("09:00", "A"), programmed("09:10", "B")])
    for name in ["east", ""] {
      expect acme.found("factory={name}") == ["S serial_on_two_chips 09:00 09:10"]
    }

    expect acme.audit("contradictions?factory=west").body == `{"histories":[]}`
    for name in ["East", "eats", "north"] {
      expect acme.audit("contradictions?factory={name}").status() == 404
    }

    for name in ["east", "", "west", "East", "eats", "north"] {
      expect acme.east.get("{acme.path}/contradictions?factory={name}").status() == 403
    }
  })
}

fn Parties.set_prices(self, prices: Str) -> Int {
  the_vendor().put(@path, "\{\"prices\":{prices},\"failure_credit_percent\":100}").status()
}

fn Parties.may_build(self) -> List<Int> {
  report = json.parse(@east.get("{@path}/factories/east").body)
  report.at("may_build").items().map(room => room.at("units").int())
}

test "prices can be replaced until the first record is stored, even if it's then set aside" {
  with_server(() => {
    (acme, other) = (fresh("acme", "[100,15000]"), fresh("acme-two"))
    other.log([programmed("09:00", "A")])
    acme.log([])
    expect acme.upload(acme.east, [programmed("09:00", "A", level: 3)]).status() == 400
    expect acme.set_prices("[100,150]") == 200 and acme.may_build() == [10, 6]
    expect acme.set_prices("[50]") == 200 and acme.may_build() == [20]

    failure = failed("09:00", "A")
    acme.log([failure])
    expect acme.set_prices("[60]") == 409
    expect acme.rule(the_vendor(), "set_aside", [of_factory("east", failure)]).status() == 201
    restart()
    expect acme.set_prices("[60]") == 409 and acme.may_build() == [20]
    expect acme.set_prices("[50,70]") == 200 and acme.may_build() == [20, 14]
  })
}

test "a scrap that names a repaired unit's old chip earns nothing for the fitted one" {
  with_server(() => {
    acme = fresh()
    acme.log([programmed("09:00", "A"), replaced("10:00", "A", "B"), programmed("10:05", "B")])
    acme.log([scrapped("11:00", "A")])
    (unit, east) = (acme.audit("units/S"), acme.report("east"))
    expect unit.text_at("status") == "scrapped" and unit.text_at("chip") == "B"
    expect acme.audit("chips/B").text_at("fate") == "in_use"
    expect east.int_at("counts.charged_points") == 20 and east.int_at("credited_points") == 10
    acme.expect_no_contradictions()
  })
}

fn Parties.credited_and_remaining(self) -> (Int, Int) {
  east = @report("east")
  (east.int_at("credited_points"), east.int_at("remaining_points"))
}

test "a failure's credit follows the percentage, as more is built and the terms change" {
  with_server(() => {
    acme = agree("acme", `{"prices":[10,15],"failure_credit_percent":25}`)
    acme.log([programmed("09:00", "A"), scrapped("10:00", "A")])
    expect acme.credited_and_remaining() == (2, 992)

    acme.log(["B", "C", "D"].map(chip => programmed("11:00", chip).under("S{chip}")))
    expect acme.credited_and_remaining() == (10, 970)

    lower = `{"prices":[10,15],"failure_credit_percent":10}`
    expect the_vendor().put(acme.path, lower).status() == 200
    expect acme.credited_and_remaining() == (4, 964)
  })
}
