# Factory Firmware Allowance

A vendor licenses its sensor firmware by the unit, and its customers have the modules built in outside
factories. This HTTP service counts those units. Programming stations upload their logs, in any order and
however late. The service tells rework from new production, credits failures up to an agreed percentage,
and tells each factory how many more units it may build and which of its chips have lost their credit.

Each customer has an agreement, with its own factories and auditors. Auditors are shown the histories of
chips and units that contradict themselves, and can settle those that they have looked into. The vendor can
set mistaken records aside.

Licenses are priced in points, with a price for each feature level. A chip costs the price of the
highest level that it has ever been programmed to. Until an agreement has stored its first record, the vendor
may replace its prices with any valid list. From then on levels can only be added, and any other change to
the prices gets 409. NOTES.md has the finer rules.

## An example

Paste this into a shell in the project's folder. It builds the server and starts it on empty data. The
vendor then sets up an agreement and a factory, and gives the factory a key. A station logs that chip A1 was
programmed and upgraded, and that B2 then got the same serial number. B2's label turns out to have been
scanned wrongly, so the vendor sets that record aside. The last line stops the server.

    stet build
    export VENDOR_TOKEN=$(head -c 24 /dev/urandom | base64)
    DATA=$(mktemp -d) tmp/main > tmp/example.log 2>&1 &
    curl -s --retry 10 --retry-connrefused 127.0.0.1:8080/healthz > /dev/null

    ACME=127.0.0.1:8080/agreements/acme
    vendor() { curl -s -w '\n' -H "Authorization: Bearer $VENDOR_TOKEN" "$@"; }
    factory() { curl -s -w '\n' -H "Authorization: Bearer $KEY" "$@"; }
    vendor -X PUT $ACME --json '{"prices": [10, 15], "failure_credit_percent": 2.5}' > /dev/null
    vendor -X PUT $ACME/factories/dongguan --json '{"allowance": 1000}' > /dev/null
    KEY=$(vendor -X POST $ACME/factories/dongguan/keys | sed 's/.*"token":"\([^"]*\)".*/\1/')

    factory $ACME/logs --json '{"records": [
      {"at": "2026-12-01T09:00:00+08:00", "station": "line-1", "serial": "SN1", "chip": "A1", "event": "programmed", "level": 1},
      {"at": "2026-12-01T09:05:00+08:00", "station": "line-1", "serial": "SN1", "chip": "A1", "event": "programmed", "level": 2},
      {"at": "2026-12-01T09:09:00+08:00", "station": "line-2", "serial": "SN1", "chip": "B2", "event": "programmed", "level": 1}
    ]}'
    factory $ACME/factories/dongguan
    vendor $ACME/contradictions

    vendor $ACME/rulings --json '{"action": "set_aside", "reason": "Wrong label", "records": [
      {"factory": "dongguan", "at": "2026-12-01T09:09:00+08:00", "station": "line-2", "serial": "SN1", "chip": "B2", "event": "programmed", "level": 1}
    ]}' > /dev/null
    factory $ACME/factories/dongguan
    vendor $ACME/contradictions
    kill $!

After the build's own lines, it prints five replies. They're wrapped here, and `…` stands for what's left
out. The upload is taken, and the factory is charged 25 points, so it may build 97 more units at level 1, or
65 at level 2. SN1 is among the contradictions:

    {"added":3,"repeated":0}
    {"factory":"dongguan","allowance":1000,"records":3,"records_set_aside":0,
      "counts":{"new_units":2,…,"upgrades":1,"charged_points":25,…},"credited_points":0,"remaining_points":975,
      "may_build":[{"level":1,"price":10,"units":97},{"level":2,"price":15,"units":65}]}
    {"histories":[{"type":"unit","serial":"SN1","chip":"B2","status":"untested","version":"3-0-1","state":"open",
      "contradictions":[{"kind":"serial_on_two_chips","evidence":[…]}],"history_size":3,"history":[…]}]}

Once B2's record is set aside, the factory has its 10 points back, and no contradiction is left:

    {"factory":"dongguan","allowance":1000,"records":3,"records_set_aside":1,
      "counts":{"new_units":1,…,"upgrades":1,"charged_points":15,…},"credited_points":0,"remaining_points":985,
      "may_build":[{"level":1,"price":10,"units":98},{"level":2,"price":15,"units":65}]}
    {"histories":[]}

## Running it

`stet build` writes the server to tmp/main. It needs `VENDOR_TOKEN`, which is the vendor's secret, of at least
16 bytes.

`HOST` (127.0.0.1) and `PORT` (8080) say where it listens, `HOSTS` lists the names that it answers
to, and `DATA` (data) is the folder for its data. `MAX_FACTORY_RECORDS` (10,000,000) is how many
records a factory may store. It speaks plain HTTP, so put it behind a proxy that has TLS.

All records are also held in memory. A million units, each with a programming, a pass and identifiers of 24
characters, took 430 MB, and 6 seconds to start. With the longest identifiers such a record takes about 660
bytes, so one factory's quota can take 6.6 GB. All customers share that memory, so lower the quota to suit
the machine.

The first start on an earlier release's data works out its counts and flags again, and takes two or three
times as long. Nobody's points change. A settled history that gains a kind of contradiction is open again,
and the others keep their versions and stay settled. An earlier release may not start on the data once this
one has used it, so take a backup first.

## Routes

Each takes a bearer token. `…` stands for `/agreements/:agreement`. The vendor may call whatever an
auditor may. A key works for one agreement, and its token is shown only once.

| Route | Who | What it does |
|-|-|-|
| `GET /agreements` | vendor | Lists the agreements |
| `PUT …` | vendor | Sets `prices`, from level 1 up, and `failure_credit_percent` |
| `PUT …/factories/:factory` | vendor | Sets the factory's whole `allowance`, in points |
| `POST …/factories/:factory/keys`, `POST …/auditor-keys` | vendor | Issues a key |
| `GET …/keys`, `DELETE …/keys/:id` | vendor | Lists the keys, or revokes one |
| `POST …/logs` | factory | Takes up to 2,000 `records`, all or none. It's safe to send them again |
| `GET …/factories/:factory` | that factory, auditor | Counts, credit, remaining points and `may_build`. Its `records` include its `records_set_aside` |
| `GET …/factories/:factory/lost-credits` | that factory, auditor | The `chips` that have lost their credit, in order. It's paged like the contradictions |
| `GET …` | auditor | The terms, the total counts, how many histories have `open_contradictions` and `settled_contradictions`, and every factory's report |
| `GET …/units/:serial`, `GET …/chips/:chip` | auditor | A history, 200 records at a time. Pass `?skip=200` for more |
| `GET …/contradictions` | auditor | The open contradictory histories, up to `?limit=` (50, at most 200). A page may be short or empty. While there's a `next`, pass it as `?from=` for more |
| `POST …/rulings` | vendor, and for some actions auditor | Makes a ruling |
| `GET …/rulings`, `GET …/rulings/:id` | auditor | The `rulings`, oldest first and 50 at a time, or one of them. Pass `?skip=50` for more |
| `GET /healthz` | anyone | Says whether the server is ready |

A record has `at`, `station`, `serial`, `chip` and one of these as its `event`:

| Event | Meaning |
|-|-|
| `programmed` | The chip was given firmware, at the feature `level` |
| `test_passed`, `test_failed` | The unit was tested |
| `chip_replaced` | `old_chip` was taken out of the unit, and `chip` was fitted. Programming it is a record of its own |
| `scrapped` | The whole unit was scrapped. A chip that was replaced needs no such record |

A unit's replacements at one instant are read in a line, each taking out the chip that the one before
fitted. If they make no such line, as when a chip comes back, they're read in the order of their
factories, their stations and then the chips that went in. That may flag an honest unit, or show the
wrong `chip` and `status`, so give such replacements different times. A `history` always lists them
in that second order.

Each contradiction has a `kind`, and the records that are its `evidence`:

| Kind | Meaning |
|-|-|
| `serial_on_two_chips` | No chain of replacements links the chips, or one passed a test while another was fitted |
| `chip_with_two_serials` | One chip's identifier appears on two units |
| `passed_after_write_off` | A scrapped unit or a replaced chip passed a test, and lost its credit |
| `programmed_after_write_off` | A scrapped or replaced chip was programmed again |
| `passed_without_programming` | A chip passed a test, but no log says that it was programmed |
| `passed_before_programming` | A chip passed a test more than 24 hours before its first programming. The evidence is its earliest pass, and then that programming |
| `programmed_too_often` | A chip has more than 10 programmings, whatever their levels, serial numbers and factories. The evidence is the first and the eleventh |
| `fitted_after_write_off` | A chip's `fate` is `written_off`, and a replacement that fits it, in any unit, is dated later than all of its write-offs. The evidence is the last write-off, and then the first such replacement. The credit stays, since only a pass shows that the chip works |

A chip or a serial number may be in at most 10,000 of each factory's records. An upload that would pass
that gets 409 with the code `history_too_long`, and none of it is kept. Its `field` names a record at
fault. A reference unit that's tested every day can reach the limit. Its station should then leave that
unit's records out, and send the rest of the upload again. If those tests have to be logged, change to a
new reference unit, with a chip and a serial number of its own.

An error is JSON, with an `error` code, a `message` and often the `field` at fault.

## Lost credits

A factory's list has each chip whose `fate` is `revived`, and for which that factory is charged, even if
its history is settled. It follows late logs and rulings at once.

| Field | Meaning |
|-|-|
| `chip` | The identifier |
| `points` | What the factory is charged for the chip, whatever the agreed percentage |
| `evidence` | The scrap or replacement, and then the pass that disproved it, as in the chip's `passed_after_write_off`. A factory's may differ, as below |

A factory is never shown a record that another factory logged. If its own records are enough to revive the
chip, its `evidence` is what it would be if no other factory had logged anything, which may not be what
auditors see. Otherwise it gets just those of the two that it logged. **If you see fewer than two records, ask
an auditor,** who gets both from the same list.

A page takes longer if the agreement has very many flagged chips. With a million, it took up to 0.6 seconds.

## Rulings

A ruling has an `action`, a `reason` of 1 to 1,000 bytes, and 1 to 200 things to act on, all or none.

| Action | Who | It names |
|-|-|-|
| `set_aside`, `restore` | vendor | `records`, each as it was uploaded, plus its `factory` |
| `settle`, `reopen` | auditor, vendor | `histories`, each a `serial` or a `chip`, with its `version` |

The reply is 201, with those fields, an `id` that counts from 1 in each agreement, `at`, and `by`, which is
`vendor` or the key's id. A refusal is 409, and its `field` names the first thing at fault:

| Code | Meaning |
|-|-|
| `not_stored` | There's no such record or history |
| `history_changed` | That isn't the history's current version |
| `nothing_to_do` | It's already as asked, or the history has no contradiction |

Once a record is set aside, everything is counted and flagged as if it had never been uploaded. It stays
in the histories that it names, with the ruling's id as `set_aside`, and no `work` or `points`. A history
with nothing else left has no `status` or `fate`, and such a unit has no `chip`.

Settling changes no count. Every history has a `version`. One with contradictions also has a `state`,
`open` or `settled`, and as `ruling` the id of the last `settle` or `reopen` that named it. Any change of
version opens it.

The list of contradictions takes `?state=settled` or `?state=all`, `?kind=`, and `?factory=`, which keeps
the histories where that factory has a record that isn't set aside. They combine. A name that isn't one of
the agreement's factories gets 404, and an empty one filters nothing.

## What the logs can't show

- The service takes a factory's word for a scrap or a replacement, and credits it up to the percentage.
  That's so even where the record clears a flag, or differs only by its station from one that was set aside.
- The logs can't tell rework from new units that are all logged under one chip and serial number. So up to
  10 such units cost one license, and go unnoticed.
- A pass that's wrongly dated before its unit's scrap leaves the credit in place. Its date is flagged only
  if it's over 24 hours before the chip's first programming, and even that changes no count, since nobody
  knows when the test really ran. So a station whose clock was reset can hide a pass, unflagged, if it also
  programmed the chip.

## What's proved, and what's tested

`stet prove --thorough` checks the proofs, and `stet test --thorough --scripts` runs the tests.

The rules for charging, crediting and flagging one chip or unit are proved, given its records that aren't
set aside. **That the stored counts and flags keep up with those rules, as logs and rulings arrive, is only
tested.** Reports and lists are made from what's stored, so every row below shares that gap. Those tests
compare the ledger and the server's replies with a separate model, through random uploads, rulings, changes
of terms and restarts. A flag marks a history that has a contradiction.

The rows are the rules that must always hold, as NOTES.md numbers them. What has a † is proved of every route
and of the corrections at the first start, and is also checked on every change. Proofs about stored data take
the store's word for how its tables work.

| Rule | Proved | Only tested, or checked as the server runs |
|-|-|-|
| 1. Rework takes no second license | Only a chip's first programming takes a license. Each later one costs what its level's price exceeds all that was paid before, if anything, and is charged to the factory that logged it. A factory's totals change by just as much as its points for single chips do.† | The counts of reprogrammings and upgrades. That a chip's points go to the right factory's total is checked as they're stored |
| 2. A pass takes a scrap credit away | A chip is a failure just when it was scrapped or replaced, and neither it nor the scrapped unit passed then or later. For a new pass, every chip that had been scrapped in that unit by then is found, and none wrongly | Taking those chips' credit away. Finding a scrapped unit's later pass with a different chip |
| 3. Credit has two limits | A factory's failed points for a chip are what it paid for it, or else none. Its report shows its stored counts, and as credit all that its failures cost or all that the percentage allows, whichever is less | That the stored counts are right |
| 4. `may_build` fits the allowance | It's as many units as the remaining points cover. A factory that builds no more new units than that, at one level, stays within its allowance, unless other logs or a ruling add to its charges or take its credit away, or the vendor lowers the allowance or the percentage | That the stored counts are right |
| 5. Order doesn't matter | The same records in any order make the same history. A unit's history has all of its agreement's records of that serial number, and no others. A chip's has every record that was filed under it or took it out, and none of another agreement's | The rule as a whole. That a record is filed under the right chip, that a repeat is ignored, and that a ruling acts on just what it names. That old data opens with the right counts, on data that the tests forge |
| 6. An honest unit is one new unit | Of the chips that were programmed for a unit, at least one isn't taken for a replacement, and if the unit isn't flagged, exactly one | Carrying that into `new_units` and a history's `work` |
| 7. Auditors see a serial number on two chips | A unit is flagged just when it has had several chips and one is in no replacement, or its passes and replacements disagree about which was fitted. Reading a unit adds no record, and leaves out only repeated replacements | The order of one instant's replacements. That the list has each history once, with its filters and totals |
| 7. Auditors see a chip's contradictions | Each of the other seven kinds is reported just when the chip's records have it, with records that show it. A chip with none has at most 10 programmings, and if it was ever written off, each fitting of it has a write-off then or later | For `fitted_after_write_off`, that the evidence is the first late fitting, and how ties go. The list, as above |
| 8. A settlement hides nothing new | A history is settled only along with a ruling, and is no longer settled once a record that names it is added, set aside or restored.† | That a new kind of contradiction opens it, that versions change just when they should and never come back, and that settling an old one is refused |
| 9. Records and rulings are kept | Neither is ever changed or removed, even as a record is set aside or restored.† | That they survive a crash. That a new record overwrites no other is checked as it's stored |
| 10. Prices are fixed by the first record | Nothing | It's checked on every change. That any valid prices are taken until then is tested |
| 11. A start changes no points | A correction never changes anyone's charged or failed points.† | Nothing |
| 12. Lost credits are listed | A chip is listed only if it was scrapped or replaced and a pass disproves that. Its `points` are the factory's stored charge for it, and are more than 0. The compiler checks that no `GET` route saves anything | That no chip is missed or repeated, and what `next` shows |
| 13. A factory's own evidence stands | Only that it gets no other factory's record as evidence | Which records are the evidence |
| 14. A factory has only its own data | It logs only in its own name, and a ruling is in the name of whoever made it, who is the vendor or the agreement's auditor.† Its key gets only its own lost credits. Any report that it asks for, or the refusal, depends on nothing stored but its own key, terms, allowance and counts. The check on auditors' routes always refuses it | That its lost credits, and the reply to its upload, don't depend on what another factory did with other chips and units |
| 15. Only the vendor moves points | Records are set aside or restored only along with the vendor's ruling, and an auditor changes no count or flag.† | That only the vendor changes terms, allowances and keys is checked on every change |
| 16. Customers are kept apart | No key changes another agreement's counts, flags or settlements, and a ruling or a correction changes only those of its one agreement.† The checks for reading and ruling admit just the callers that this page gives for them, and the one for uploading only the agreement's factories | Sign-in, and that each route makes its check. That a customer's replies don't depend on what others have stored |

A change that fails one of those checks isn't saved, and a test breaks each rule on the stored data to see
that it's refused. The tests of what one caller can learn of another each play a single scene, with the secret
and without it. They don't cover how long a reply takes, or a server that's out of memory or disk.

It's also proved that adding an upload's records reads only the histories that they name. The rest is only
tested, including the quotas, the limits on a page's work, a unit's status and the JSON. Simulations try
crashes, full disks and callers who act at the same time, and a script runs the built server on its largest
inputs.

A second script stores two million records in the longest histories allowed. It takes minutes,
so the gate doesn't run it:

    stet build
    PROGRAM=$PWD/tmp/main DATA=$(mktemp -d) PORT=8099 URL=http://127.0.0.1:8099 stet run slow/crowded.stet
