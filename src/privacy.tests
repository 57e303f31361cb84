// Each test plays its scene twice, with a secret and without it. The outsiders then call every
// route, or in the last test just one, and have to get the same bytes in both, whether they're
// answered or refused.
import server/scenarios { Reply }
import server/two_worlds
import ./entries { Entry, of_factory, passed, programmed, replaced, scrapped }
import ./harness { Parties, agree, the_vendor, vendor_token, with_server }
import ./main

with scenarios

// It has charges, a credit that's kept, one that's lost, and flags on a chip and a unit.
fn eventful_log() -> List<Entry> {
  [
    programmed("09:01", "A", level: 3),
    replaced("09:02", "A", "B"),
    scrapped("09:03", "B"),
    passed("09:04", "C"),
  ]
}

// A station may well number its idempotency keys as another customer's does.
fn upload_first_log(parties: Parties, log: [Entry]) -> Reply {
  parties.upload(parties.east.with_header("idempotency-key", "log-1"), log)
}

// East has the same name, chips and serial number as in `eventful_log`. It sends records that would
// be repeats, rework or contradictions there, and then some that are refused.
fn work_as_usual(own: Parties) {
  _ = upload_first_log(own, [programmed("09:01", "A", level: 3), scrapped("09:02", "A")])
  _ = own.upload(own.east, [
    programmed("09:05", "B").under("T"),
    programmed("09:05", "C", level: 2).under("T"),
  ])
  _ = own.upload(own.east, [programmed("09:06", "D", level: 4).under("U")])
  _ = own.upload(own.east, [
    programmed("09:06", "D").under("U"),
    programmed("09:06", "E").under("V"),
  ])
}

// `work_as_usual` fills east's quota, so a record that was counted from elsewhere would show.
fn with_small_quota(scene: fn()) {
  scenarios.run(
    main.main,
    settings: ["VENDOR_TOKEN={vendor_token}", "MAX_FACTORY_RECORDS=4"],
    scene,
  )
}

// The other customers' rows are stored on both sides of acme's.
test "a customer can't tell that others exist, or what they have stored" {
  set_time_limit(10m)
  two_worlds.run(with_small_quota, worlds => {
    acme = agree("acme")
    outsiders = [acme.east, acme.auditor]
    cursor = worlds
      .secretly(owner: the_vendor(), outsiders, () => {
        for name in ["ac", "acme-two"] {
          other = agree(name, `{"prices":[7,8,9,99],"failure_credit_percent":100}`)
          expect upload_first_log(other, eventful_log()).int_at("added") == 4
        }

        the_vendor().get("/agreements/ac/contradictions?limit=1")
      })
      .text_at("next")

    work_as_usual(acme)
    for path in [acme.path, "/agreements/acme-two"] {
      _ = acme.east.post("{path}/logs", `{"records":[]}`)
      pages = [
        "",
        "/factories/east",
        "/factories/east/lost-credits?from={cursor}",
        "/units/S",
        "/chips/B",
        "/contradictions?from={cursor}",
      ]
      worlds.also_get(pages.map(page => "{path}{page}"))
    }
  })
}

// The other customer has set aside the same record, and settled the same chip at the same version.
test "a customer can't tell what has been ruled for another" {
  set_time_limit(10m)
  two_worlds.run(with_server, worlds => {
    (acme, other) = (agree("acme"), agree("acme-two"))
    log = [passed("09:01", "A"), passed("09:01", "B")]
    for parties in [acme, other] { expect parties.upload(parties.east, log).status() == 200 }
    chip = acme.named("chip", "A")
    _ = worlds.secretly(owner: other.auditor, outsiders: [acme.auditor], () => {
      expect other.rule(the_vendor(), "set_aside", [of_factory("east", log[1])]).status() == 201
      other.rule(other.auditor, "settle", [chip])
    })

    for action in ["reopen", "settle"] {
      for parties in [acme, other] { _ = parties.rule(acme.auditor, action, [chip]) }
    }

    worlds.also_get(["rulings/2", "contradictions?state=all"].map(page => "{acme.path}/{page}"))
  })
}

// If both handle one chip or unit, each one's counts do depend on the other's logs.
test "a factory can't tell another's allowance, or what it has done with other chips" {
  set_time_limit(5m)
  two_worlds.run(with_server, worlds => {
    acme = agree("acme")
    _ = worlds.secretly(owner: acme.auditor, outsiders: [acme.west], () => {
      expect the_vendor().put("{acme.path}/factories/east", `{"allowance":5}`).status() == 200
      expect the_vendor().put("{acme.path}/factories/north", `{"allowance":5}`).status() == 201
      expect upload_first_log(acme, eventful_log()).status() == 200
      acme.rule(the_vendor(), "set_aside", [of_factory("east", eventful_log()[3])])
    })

    _ = acme.upload(acme.west, [
      programmed("09:01", "D").under("T"),
      scrapped("09:02", "D").under("T"),
    ])
    worlds.also_get(["east", "north", "west"].map(name => "{acme.path}/factories/{name}"))
  })
}

// West's pages of lost credits, once east's log has taken away those for A, B and C.
fn lost_to(log: [Entry]) -> List<Text> {
  var pages = List<Text>()
  with_server(() => {
    acme = agree("acme")
    for chip in ["A", "B", "C"] {
      scrap = [programmed("09:01", chip), scrapped("09:02", chip)]
      expect acme.upload(acme.west, scrap).status() == 200
    }

    acme.log(log)
    list = "{acme.path}/factories/west/lost-credits"
    first = acme.west.get("{list}?limit=2")
    rest = acme.west.get("{list}?limit=1&from={first.text_at("next")}")
    expect first.int_at("chips.size") == 2 and rest.int_at("chips.size") == 1
    pages = [copy first.body, copy rest.body]
  })

  pages
}

// This plays its two scenes itself, since `two_worlds` has too many words to try in them.
test "a factory's lost credits don't show another's records or chips" {
  own_losses = ["B2", "D"].flat_map(chip => {
    [
      programmed("09:01", chip).under("T"),
      scrapped("09:02", chip).under("T"),
      passed("09:04", chip),
    ]
  })

  expect lost_to(own_losses) == lost_to([passed("09:03", "X")])
}
