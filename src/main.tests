// Tests of the whole server: who may send each request, what it refuses, and what survives a crash.
import random
import tasks
import server/access_test { Customer }
import server/request_search
import server/scenarios { Reply, TestClient, anonymous, as_user, kill, start }
import ./entries { Entry, entry, failed, of_factory, passed, programmed, replaced, scrapped }
import ./harness { Parties, agree, restart_on_old_data, the_vendor, usual_terms, with_server }
import ./harness { expect_after_upgrade, restart, with_upgradable_server }

with scenarios

test "only the vendor makes an agreement, and it survives a crash" {
  with_server(() => {
    stranger = anonymous().with_header("authorization", "Bearer [REDACTED]")
    expect stranger.put("/agreements/acme", usual_terms).status() == 401
    expect the_vendor().put("/agreements/acme", usual_terms).status() == 201

    restart()
    expect the_vendor().put("/agreements/acme", usual_terms).status() == 200
    expect the_vendor().get("/agreements").body == `{"agreements":["acme"]}`
  })
}

test "levels can be added and the percentage changed, but a record fixes the prices" {
  with_server(() => {
    agree("acme").log([failed("09:01", "A")])
    for (terms, status) in [
      (`{"prices":[10,16,25],"failure_credit_percent":10}`, 409),
      (`{"prices":[10,15],"failure_credit_percent":10}`, 409),
      (`{"prices":[10,15,25,40],"failure_credit_percent":2.5}`, 200),
    ] {
      expect the_vendor().put("/agreements/acme", terms).status() == status
    }
  })
}

test "terms that make no sense are refused" {
  with_server(() => {
    for terms in [
      `{"prices":[],"failure_credit_percent":10}`,
      `{"prices":[0],"failure_credit_percent":10}`,
      `{"prices":[15,10],"failure_credit_percent":10}`,
      `{"prices":[10],"failure_credit_percent":100.01}`,
      `{"prices":[10],"failure_credit_percent":-1}`,
      `{"prices":[10],"failure_credit_percent":2.555}`,
      `{"prices":[10]}`,
    ] {
      expect the_vendor().put("/agreements/acme", terms).status() == 400
    }
  })
}

test "a factory sees only its own allowance, and an auditor sees each factory's" {
  with_server(() => {
    (acme, other) = (agree("acme"), agree("other"))
    east = "{acme.path}/factories/east"
    for client in [acme.east, acme.auditor, the_vendor()] {
      expect client.get(east).int_at("allowance") == 1000
    }

    expect acme.west.get(east).status() == 403
    expect other.east.get(east).status() == 404 and other.auditor.get(east).status() == 404
    expect acme.east.put(east, `{"allowance":2000}`).status() == 403
    expect the_vendor().put(east, `{"allowance":2000}`).status() == 200
    expect acme.east.get(east).int_at("allowance") == 2000
  })
}

test "a key works until it's revoked" {
  with_server(() => {
    (acme, other) = (agree("acme"), agree("other"))
    issued = the_vendor().post("{acme.path}/factories/east/keys", "")
    (station, id) = (as_user("station").with_login(issued), issued.text_at("id"))
    listed = the_vendor().get("{acme.path}/keys")
    expect listed.int_at("keys.size") == 4 and listed.contains(id)
    expect not listed.contains(issued.text_at("token"))

    expect the_vendor().delete("{other.path}/keys/{id}").status() == 404
    expect station.get("{acme.path}/factories/east").status() == 200
    expect the_vendor().delete("{acme.path}/keys/{id}").status() == 204
    expect station.get("{acme.path}/factories/east").status() == 401
  })
}

test "an upload that races with its key's revocation is either counted or gets 401" {
  with_server(() => {
    acme = agree("acme")
    issued = the_vendor().post("{acme.path}/factories/east/keys", "")
    station = as_user("station").with_login(issued)
    (revoked, uploaded) = simulate(
      only: [],
      () => tasks.all(
        () => the_vendor().delete("{acme.path}/keys/{issued.text_at("id")}"),
        () => acme.upload(station, [programmed("09:01", "A")]),
      ),
    )
    expect revoked.status() == 204
    expect (uploaded.status(), acme.report("east").int_at("records")) is (200, 1) | (401, 0)
  })
}

test "a factory or a key needs something to belong to" {
  with_server(() => {
    acme = agree("acme")
    expect the_vendor().put("/agreements/nobody/factories/east", `{"allowance":1}`).status() == 404
    expect the_vendor().post("/agreements/nobody/auditor-keys", "").status() == 404
    expect the_vendor().post("{acme.path}/factories/north/keys", "").status() == 404
  })
}

// A factory's name, often with a slip or two.
fn draw_name(edit rng: random.Rng) -> Text {
  var name: Text = ["east", "west", "north"][rng.below(3)]
  for _ in 0..rng.below(3) {
    name = match rng.below(4) {
      0 => name.upper_ascii()
      1 => name.first_bytes(3)
      2 => name + [" ", "-", "é", ",west"][rng.below(4)]
      else => name.repeat(20)
    }
  }

  name
}

test "each read that names a factory is answered just when the agreement has that factory" {
  with_server(() => {
    var acme = agree("acme"), other = agree("other"), rng = random.new(1)
    expect the_vendor().put("{other.path}/factories/north", `{"allowance":1}`).status() == 201
    list = "{acme.path}/contradictions"
    for name in List.filled_by(100, _ => draw_name(edit rng)) + ["e".repeat(4_000)] {
      spelled = name.percent_encode()
      (report, filtered) = ("{acme.path}/factories/{spelled}", "{list}?factory={spelled}")
      for reader in [acme.auditor, the_vendor()] {
        for path in [report, "{report}/lost-credits", filtered, "{filtered}&state=settled"] {
          reply = reader.get(path)
          expect reply.status() == if name is "east" | "west" { 200 } else { 404 }
          if reply.status() == 404 { expect reply.body == reader.get(report).body }
        }
      }

      // Those who may not read the list can't tell which names are in use.
      for outsider in [acme.east, other.auditor, anonymous()] {
        (reply, usual) = (outsider.get(filtered), outsider.get(list))
        expect reply.status() == usual.status() and reply.body == usual.body
      }
    }

    // This is too long for a path, and for a key of the store, but not for a query.
    longest = "e".repeat(10_000)
    expect acme.audit("factories/{longest}").status() == 414
    expect acme.audit("contradictions?factory={longest}").status() == 404
  })
}

test "an upload is counted once, however its chips and times are spelled" {
  with_server(() => {
    acme = agree("acme")
    log = [programmed("09:01", "AB01").under("S1"), passed("09:02", "AB01").under("S1")]
    expect acme.upload(acme.east, log).body == `{"added":2,"repeated":0}`

    respelled = Entry { ..log[0], at: "2026-12-01T01:01:00Z", serial: "s1", chip: "ab01" }
    again = acme.upload(acme.east, [respelled, programmed("09:03", "ab01", level: 2).under("S1")])
    expect again.body == `{"added":1,"repeated":1}`

    report = acme.report("east")
    expect report.int_at("records") == 3 and report.int_at("counts.new_units") == 1
    expect report.int_at("counts.upgrades") == 1 and report.int_at("counts.charged_points") == 15
  })
}

test "one bad record is named, and nothing of its upload is kept" {
  with_server(() => {
    acme = agree("acme")
    for (bad, field) in [
      (programmed("09:01", "A", level: 4), "level"),
      (programmed("09:01", "A", level: 0), "level"),
      (entry("09:01", "A", "programmed"), "level"),
      (Entry { ..scrapped("09:01", "A"), level: 1 }, "level"),
      (Entry { ..scrapped("09:01", "A"), old_chip: "B" }, "old_chip"),
      (entry("09:01", "A", "chip_replaced"), "old_chip"),
      (replaced("09:01", "a", "A"), "old_chip"),
      (entry("09:01", "A", "shipped"), "event"),
      (scrapped("09:01", "A").under(""), "serial"),
      (scrapped("09:01", "A "), "chip"),
      (scrapped("09:01", "A").under("./S"), "serial"),  // No address could ask for its history.
      (Entry { ..scrapped("09:01", "A"), at: "2027-03-01T09:11:00Z" }, "at"),
    ] {
      reply = acme.upload(acme.east, [programmed("09:00", "C").under("T"), bad])
      expect reply.status() == 400 and reply.text_at("field") == "records[1].{field}"
    }

    expect acme.report("east").int_at("records") == 0
    slightly_fast = Entry { ..scrapped("09:01", "A"), at: "2027-03-01T09:09:00Z" }
    expect acme.upload(acme.east, [slightly_fast]).status() == 200
  })
}

test "only a factory of the agreement may upload" {
  with_server(() => {
    (acme, other) = (agree("acme"), agree("other"))
    log = [programmed("09:01", "A")]
    expect acme.upload(anonymous(), log).status() == 401
    expect acme.upload(acme.auditor, log).status() == 403
    expect acme.upload(the_vendor(), log).status() == 403
    expect acme.upload(other.east, log).status() == 404
  })
}

test "a factory learns how many more it may build, as units fail and come back" {
  with_server(() => {
    acme = agree("acme")
    _ = acme.upload(acme.east, List.filled_by(30, i => programmed("09:01", "C{i}").under("S{i}")))
    expect acme.report("east").json_at("may_build")
      == `[{"level":1,"price":10,"units":70},{"level":2,"price":15,"units":46},{"level":3,"price":25,"units":28}]`

    // Four are scrapped, but 10% covers only three.
    _ = acme.upload(acme.east, List.filled_by(4, i => scrapped("09:02", "C{i}").under("S{i}")))
    expect acme.report("east").int_at("credited_points") == 30
    expect acme.report("east").int_at("may_build.0.units") == 73

    _ = acme.upload(acme.west, List.filled_by(2, i => passed("09:03", "C{i}").under("S{i}")))
    expect acme.report("east").int_at("credited_points") == 20
    expect acme.report("east").int_at("may_build.0.units") == 72
    expect acme.report("west").int_at("may_build.0.units") == 100
  })
}

test "times are kept to the microsecond, through a restart and before 1970" {
  with_server(() => {
    acme = agree("acme")
    second = each("2027-02-28T08:05:00", "1969-12-31T23:59:59")
    earlier_pass = Entry { at: "{second}.000001Z", chip: "B", event: "test_passed" }
    scrap = Entry { at: "{second}.000002Z", chip: "A", event: "scrapped" }
    later_pass = Entry { ..earlier_pass, at: "{second}.000003Z" }

    log = [programmed("09:01", "A"), earlier_pass, scrap]
    expect acme.upload(acme.east, log).int_at("added") == 3

    restart()
    expect acme.upload(acme.east, log).int_at("added") == 0
    expect acme.report("east").int_at("counts.failed_chips") == 1
    expect acme.upload(acme.east, [later_pass]).int_at("added") == 1
    expect acme.report("east").int_at("counts.failed_chips") == 0
  })
}

test "units beyond the allowance are still counted, and the auditor sees every factory" {
  with_server(() => {
    acme = agree("acme")
    _ = acme.upload(
      acme.east,
      List.filled_by(41, i => programmed("09:01", "C{i}", level: 3).under("S{i}")),
    )
    _ = acme.upload(acme.west, [programmed("09:01", "D").under("T")])
    report = acme.auditor.get(acme.path)
    expect report.int_at("counts.new_units") == 42
    expect report.int_at("factories.0.remaining_points") == -25
    expect report.int_at("factories.0.may_build.0.units") == 0
    expect report.int_at("factories.1.remaining_points") == 990
    expect acme.east.get(acme.path).status() == 403
  })
}

test "an auditor sees a unit's life, with what each step cost" {
  with_server(() => {
    acme = agree("acme")
    _ = acme.upload(acme.west, [
      replaced("09:03", "A", "B").under("27/S"),
      programmed("09:04", "B").under("27/S"),
      programmed("09:05", "B", level: 2).under("27/S"),
      passed("09:06", "B").under("27/S"),
    ])
    _ = acme.upload(acme.east, [
      programmed("09:01", "A").under("27/S"),
      failed("09:02", "A").under("27/S"),
    ])

    unit = acme.auditor.get("{acme.path}/units/27%2Fs")
    expect unit.text_at("chip") == "B" and unit.text_at("status") == "passed"
    expect unit.int_at("contradictions.size") == 0 and unit.int_at("history.size") == 6
    expect unit.json_at("history.0")
      == `{"at":"2026-12-01T01:01:00.000Z","event":"programmed","factory":"east","station":"one","serial":"27/S","chip":"A","level":1,"work":"new_unit","points":10}`
    expect unit.text_at("history.2.old_chip") == "A"
    expect unit.text_at("history.3.work") == "replacement_chip"
    expect unit.text_at("history.4.work") == "upgrade" and unit.int_at("history.4.points") == 5

    chip = acme.auditor.get("{acme.path}/chips/a")
    expect chip.text_at("fate") == "written_off" and chip.int_at("history.size") == 3
    expect acme.auditor.get("{acme.path}/chips/B").int_at("charged_points") == 15
    for page in ["units/A", "chips/C"] {
      expect acme.auditor.get("{acme.path}/{page}").status() == 404
    }

    for page in ["units/27%2FS", "chips/A", "contradictions"] {
      expect acme.east.get("{acme.path}/{page}").status() == 403
    }
  })
}

// It has a letter among punctuation, which is mostly of the kinds that mean something in a path.
fn draw_marking(edit rng: random.Rng) -> Text {
  var parts: List<Text> = ["A"]
  for _ in 0..rng.below(5) {
    likely = [".", ".", "..", "/", `\`, ";", "%2E"][rng.below(7)]
    parts.push(if rng.below(4) == 0 { "{Char(u8(33 + rng.below(94)))}" } else { likely })
  }

  rng.shuffle(edit parts)
  parts.join("")
}

test "a chip or a serial number is accepted just when an auditor can then look it up" {
  with_server(() => {
    var acme = agree("acme"), rng = random.new(1)
    for _ in 0..400 {
      marking = draw_marking(edit rng)
      record = programmed("09:01", marking).under(marking)
      uploaded = acme.upload(acme.east, [record]).status()
      for (route, field) in [("units", "serial"), ("chips", "chip")] {
        found = acme.auditor.get("{acme.path}/{route}/{marking.percent_encode()}")
        expect (uploaded, found.status()) is (200, 200) | (400, 400)
        if uploaded == 200 { expect found.text_at(field) == marking.upper_ascii() }
      }
    }
  })
}

test "an auditor gets the contradictory histories, a page at a time" {
  with_server(() => {
    acme = agree("acme")
    _ = acme.upload(acme.east, [programmed("09:01", "A"), scrapped("09:02", "A")])
    _ = acme.upload(acme.west, [programmed("09:03", "B"), passed("09:04", "B")])
    _ = acme.upload(acme.west, [
      programmed("09:03", "C").under("T"),
      passed("09:04", "C").under("T"),
    ])

    first = acme.auditor.get("{acme.path}/contradictions?limit=1")
    expect first.text_at("histories.0.type") == "chip"
      and first.text_at("histories.0.fate") == "revived"
    expect first.text_at("histories.0.contradictions.0.kind") == "passed_after_write_off"
    expect first.text_at("histories.0.contradictions.0.evidence.1.factory") == "west"

    rest = acme.auditor.get("{acme.path}/contradictions?from={first.text_at("next")}")
    expect rest.int_at("histories.size") == 1 and not rest.contains(`"next"`)
    expect rest.text_at("histories.0.contradictions.0.kind") == "serial_on_two_chips"
    expect rest.int_at("histories.0.history.size") == 4
  })
}

test "a long history comes in pages" {
  with_server(() => {
    acme = agree("acme")
    _ = acme.upload(
      acme.east,
      List.filled_by(201, i => programmed("09:01", "A").under("S{i.zero_pad(3)}")),
    )
    path = "{acme.path}/chips/A"
    expect acme.auditor.get(path).int_at("history_size") == 201
    expect acme.auditor.get(path).int_at("history.size") == 200
    expect acme.auditor.get("{path}?skip=200").text_at("history.0.serial") == "S200"
    expect acme.auditor.get("{path}?skip=202").int_at("history.size") == 0
  })
}

test "the same logs in the opposite order give the same replies, even after a crash" {
  with_server(() => {
    log = [
      programmed("09:01", "A"),
      programmed("09:02", "A", level: 3),
      scrapped("09:03", "A"),
      replaced("09:04", "A", "B"),
      programmed("09:04", "B", level: 2).under("T"),
      passed("09:05", "B"),
    ]
    (forward, backward) = (agree("forward"), agree("backward"))
    for i in 0..log.size {
      _ = forward.upload([forward.east, forward.west][i % 2], [log[i]])
    }

    for i in reverse 0..log.size {
      _ = backward.upload([backward.east, backward.west][i % 2], [log[i]])
      restart()
    }

    expect the_vendor().get(forward.path).int_at("counts.charged_points") == 40
    for page in ["", "/contradictions", "/units/S"] {
      expect the_vendor().get("{forward.path}{page}").body
        == the_vendor().get("{backward.path}{page}").body
    }
  })
}

test "counts that an earlier release stored are corrected at the start" {
  with_upgradable_server(() => {
    acme = agree("acme")
    log = [programmed("09:01", "A"), replaced("09:02", "A", "B"), replaced("09:03", "B", "A")]
    _ = acme.upload(acme.east, log)
    right = acme.report("east").json_at("counts")
    expect_after_upgrade(:edition_0_all_wrong, () => {
      expect acme.report("east").json_at("counts") == right
    })
  })
}

test "old data that takes several changes is all corrected" {
  set_time_limit(120s)
  with_upgradable_server(() => {
    (acme, units) = (agree("acme"), 5_500)
    log = List.filled_by(units, i => replaced("09:01", "A{i}", "B{i}").under("S{i}"))
      + List.filled_by(units, i => programmed("09:02", "B{i}").under("S{i}"))
    for batch in log.chunks(2_000) { expect acme.upload(acme.east, batch).status() == 200 }

    restart_on_old_data(:edition_0_all_wrong)
    expect acme.report("east").int_at("counts.new_units") == units
    expect acme.auditor.get("{acme.path}/contradictions").int_at("histories.size") == 0
  })
}

test "a factory that has stored its quota can add no more, and others still can" {
  with_server(() => {
    acme = agree("acme")
    log = List.filled_by(3, i => programmed("09:01", "C{i}").under("S{i}"))
    kill()
    start(["MAX_FACTORY_RECORDS=2"])
    expect acme.upload(acme.east, log).text_at("error") == "too_many_records"
    expect acme.upload(acme.east, log[..2]).int_at("added") == 2
    expect acme.upload(acme.east, log[..2]).int_at("repeated") == 2
    expect acme.upload(acme.west, log[2..]).int_at("added") == 1
  })
}

test "a factory that fills a scrapped unit's history can't keep another's pass out" {
  with_server(() => {
    acme = agree("acme")
    var log: List<Entry> = [programmed("09:01", "A"), scrapped("09:02", "A")]
    for i in 0..9_998 { log.push(Entry { ..failed("09:03", "A"), station: "{i}" }) }

    for batch in log.chunks(2_000) { expect acme.upload(acme.east, batch).status() == 200 }
    expect acme.upload(acme.east, [failed("09:04", "A")]).status() == 409

    expect acme.upload(acme.west, [passed("09:05", "A")]).status() == 200
    expect acme.report("east").int_at("counts.failed_chips") == 0
  })
}

// Both factories upload at once, and east sends its log twice.
fn Parties.upload_together(self) -> List<Reply> {
  tasks.map_index(3, i => match i {
    0 => @upload(@west, [programmed("09:02", "A", level: 3)])
    else => @upload(@east, [programmed("09:01", "A"), programmed("09:01", "B").under("T")])
  })
}

fn Parties.charged(self, factory: Str) -> Int { @report(factory).int_at("counts.charged_points") }

test "uploads at the same time charge a chip once" {
  with_server(() => {
    acme = agree("acme")
    replies = simulate(only: [], () => acme.upload_together())
    expect replies.sum(reply => reply.int_at("added")) == 3
    expect acme.charged("east") == 20 and acme.charged("west") == 15
  })
}

test "a first upload that races with new prices is charged at the ones that stand" {
  with_server(() => {
    (acme, level) = (agree("acme"), each(1, 2))
    (repriced, uploaded) = simulate(
      only: [],
      () => tasks.all(
        () => the_vendor().put(acme.path, `{"prices":[7],"failure_credit_percent":10}`),
        () => acme.upload(acme.east, [programmed("09:01", "A", level)]),
      ),
    )
    price = acme.report("east").int_at("may_build.0.price")
    expect (level, repriced.status(), uploaded.status(), price, acme.charged("east")) is (
      1,
      200,
      200,
      7,
      7,
    )
      | (2, 200, 400, 7, 0)
      | (1, 409, 200, 10, 10)
      | (2, 409, 200, 10, 15)
  })
}

test "whatever fails, an upload is kept whole if it was acknowledged, and can be sent again" {
  with_server(() => {
    acme = agree("acme")
    replies = simulate(() => acme.upload_together())
    kept_of_east = acme.report("east").int_at("records")
    expect kept_of_east is 0 | 2
    if replies[0].end is :status(200) { expect acme.report("west").int_at("records") == 1 }
    if replies[1..].any(reply => reply.end is :status(200)) { expect kept_of_east == 2 }

    expect acme.upload_together().all(reply => reply.status() == 200)
    expect acme.charged("east") == 20 and acme.charged("west") == 15
  })
}

// The next two tests find each route by themselves, starting from this.
fn set_up_customer(name: Str) -> Customer {
  parties = agree(name)
  lost = [
    programmed("09:01", "{name}-e").under("{name}-2"),
    scrapped("09:02", "{name}-e").under("{name}-2"),
    passed("09:03", "{name}-e").under("{name}-2"),
  ]
  expect parties.upload(parties.east, lost).status() == 200

  serial = "{name}-1"
  log = [
    programmed("09:01", "{name}-a").under(serial),
    replaced("09:02", "{name}-a", "{name}-b").under(serial),
  ]
  expect parties.upload(parties.east, log).status() == 200
  expect parties.upload(parties.west, [programmed("09:03", "{name}-c").under(serial)]).status()
    == 200
  records = log.map(record => of_factory("east", record))
  expect parties.rule(the_vendor(), "set_aside", records).status() == 201
  expect parties.rule(the_vendor(), "restore", records[1..]).status() == 201

  expect parties.upload(parties.west, [passed("09:04", "{name}-d").under(serial)]).status() == 200
  histories = [parties.named("serial", serial), parties.named("chip", "{name}-d")]
  for action in ["settle", "reopen"] {
    expect parties.rule(parties.auditor, action, histories).status() == 201
  }

  pages = [
    "",
    "/factories/east",
    "/factories/east/lost-credits",
    "/units/{serial}",
    "/chips/{name}-a",
    "/contradictions",
    "/rulings",
    "/rulings/1",
  ]
  for page in pages {
    expect parties.auditor.get("{parties.path}{page}").status() == 200
  }

  spare = the_vendor().post("{parties.path}/auditor-keys", "")
  revoke = the_vendor().new_request("DELETE", "{parties.path}/keys/{spare.text_at("id")}", "")
  report = "/agreements/:agreement/factories/:factory"
  Customer {
    people: [parties.auditor, parties.east, parties.west],
    staff: [the_vendor()],
    staff_only: [
      "GET /agreements",
      "PUT /agreements/*",
      "/agreements/:agreement/factories/:factory/keys",
      "/agreements/:agreement/auditor-keys",
      "/agreements/:agreement/keys/*",
    ],
    refused: [
      (parties.east, "GET /agreements/* except {report} {report}/lost-credits"),
      (parties.east, "POST /agreements/:agreement/rulings"),
      (parties.auditor, "POST PUT DELETE /agreements/* except /agreements/:agreement/rulings"),
    ],
    leavers: [(as_user("{name}-spare").with_login(spare), revoke)],
  }
}

test "each route keeps customers apart" {
  set_time_limit(5m)
  access_test.run(with_server, set_up_customer)
}

test "no sequence of requests breaks a rule" (seed: request_search.Seed) {
  request_search.run(with_server, seed, set_up_customer)
}
