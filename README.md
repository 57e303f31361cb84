# Factory Firmware Allowance

A vendor licenses its sensor firmware by the unit, and its customers have the modules built in outside
factories. This HTTP service counts those units. Programming stations upload their logs, in any order and
however late. The service tells rework from new production, credits failures up to an agreed percentage,
and tells each factory how many more units it may build and which of its chips have lost their credit.

Each customer has an agreement, with its own factories and auditors. Auditors are shown the histories of
chips and units that contradict themselves, and can settle those that they have looked into. The vendor can
set mistaken records aside.

Licenses are priced in points, with a price for each feature level. A chip costs the price of the
highest level that it has ever been programmed to. Until an agreement has stored its first record, the vendor
may replace its prices with any valid list. From then on levels can only be added, and any other change to
the prices gets 409. NOTES.md has the finer rules.

## An example

Paste this into a shell in the project's folder. It builds the server and starts it on empty data. The
vendor then sets up an agreement and a factory, and gives the factory a key. A station logs that chip A1 was
programmed and upgraded, and that B2 then got the same serial number. B2's label turns out to have been
scanned wrongly, so the vendor sets that record aside. The last line stops the server.

    stet build
    export VENDOR_TOKEN=$(head -c 24 /dev/urandom | base64)
    DATA=$(mktemp -d) tmp/main > tmp/example.log 2>&1 &
    curl -s --retry 10 --retry-connrefused 127.0.0.1:8080/healthz > /dev/null

    ACME=127.0.0.1:8080/agreements/acme
    vendor() { curl -s -w '\n' -H "Authorization: Bearer $VENDOR_TOKEN" "$@"; }
    factory() { curl -s -w '\n' -H "Authorization: Bearer $KEY" "$@"; }
    vendor -X PUT $ACME --json '{"prices": [10, 15], "failure_credit_percent": 2.5}' > /dev/null
    vendor -X PUT $ACME/factories/dongguan --json '{"allowance": 1000}' > /dev/null
    KEY=$(vendor -X POST $ACME/factories/dongguan/keys | sed 's/.*"token":"\([^"]*\)".*/\1/')

    factory $ACME/logs --json '{"records": [
      {"at": "2026-12-01T09:00:00+08:00", "station": "line-1", "serial": "SN1", "chip": "A1", "event": "programmed", "level": 1},
      {"at": "2026-12-01T09:05:00+08:00", "station": "line-1", "serial": "SN1", "chip": "A1", "event": "programmed", "level": 2},
      {"at": "2026-12-01T09:09:00+08:00", "station": "line-2", "serial": "SN1", "chip": "B2", "event": "programmed", "level": 1}
    ]}'
    factory $ACME/factories/dongguan
    vendor $ACME/contradictions

    vendor $ACME/rulings --json '{"action": "set_aside", "reason": "Wrong label", "records": [
      {"factory": "dongguan", "at": "2026-12-01T09:09:00+08:00", "station": "line-2", "serial": "SN1", "chip": "B2", "event": "programmed", "level": 1}
    ]}' > /dev/null
    factory $ACME/factories/dongguan
    vendor $ACME/contradictions
    kill $!

After the build's own lines, it prints five replies. They're wrapped here, and `…` stands for what's left
out. The upload is taken, and the factory is charged 25 points, so it may build 97 more units at level 1, or
65 at level 2. SN1 is among the contradictions:

    {"added":3,"repeated":0}
    {"factory":"dongguan","allowance":1000,"records":3,"records_set_aside":0,
      "counts":{"new_units":2,…,"upgrades":1,"charged_points":25,…},"credited_points":0,"remaining_points":975,
      "may_build":[{"level":1,"price":10,"units":97},{"level":2,"price":15,"units":65}]}
    {"histories":[{"type":"unit","serial":"SN1","chip":"B2","status":"untested","version":"3-0-1","state":"open",
      "contradictions":[{"kind":"serial_on_two_chips","evidence":[…]}],"history_size":3,"history":[…]}]}

Once B2's record is set aside, the factory has its 10 points back, and no contradiction is left:

    {"factory":"dongguan","allowance":1000,"records":3,"records_set_aside":1,
      "counts":{"new_units":1,…,"upgrades":1,"charged_points":15,…},"credited_points":0,"remaining_points":985,
      "may_build":[{"level":1,"price":10,"units":98},{"level":2,"price":15,"units":65}]}
    {"histories":[]}

## Running it

`stet build` writes the server to tmp/main. It needs `VENDOR_TOKEN`, which is the vendor's secret, of at least
16 bytes.

`HOST` (127.0.0.1) and `PORT` (8080) say where it listens, `HOSTS` lists the names that it answers
to, and `DATA` (data) is the folder for its data. `MAX_FACTORY_RECORDS` (10,000,000) is how many
records a factory may store. It speaks plain HTTP, so put it behind a proxy that has TLS.

All records are also held in memory. A million units, each with a programming, a pass and identifiers of 24
characters, took 430 MB, and 6 seconds to start. With the longest identifiers such a record takes about 660
bytes, so one factory's quota can take 6.6 GB. All customers share that memory, so lower the quota to suit
the machine.

The first start on an earlier release's data works out its counts and flags again, and takes two or three
times as long. Nobody's points change. A settled history that gains a kind of contradiction is open again,
and the others keep their versions and stay settled. An earlier release may not start on the data once this
one has used it, so take a backup first.

## Routes

Each takes a bearer token. `…` stands for `/agreements/:agreement`. The vendor may call whatever an
auditor may. A key works for one agreement, and its token is shown only once.

| Route | Who | What it does |
|-|-|-|
| `GET /agreements` | vendor | Lists the agreements |
| `PUT …` | vendor | Sets `prices`, from level 1 up, and `failure_credit_percent` |
| `PUT …/factories/:factory` | vendor | Sets the factory's whole `allowance`, in points |
| `POST …/factories/:factory/keys`, `POST …/auditor-keys` | vendor | Issues a key |
| `GET …/keys`, `DELETE …/keys/:id` | vendor | Lists the keys, or revokes one |
| `POST …/logs` | factory | Takes up to 2,000 `records`, all or none. It's safe to send them again |
| `GET …/factories/:factory` | that factory, auditor | Counts, credit, remaining points and `may_build`. Its `records` include its `records_set_aside` |
| `GET …/factories/:factory/lost-credits` | that factory, auditor | The `chips` that have lost their credit, in order. It's paged like the contradictions |
| `GET …` | auditor | The terms, the total counts, how many histories have `open_contradictions` and `settled_contradictions`, and every factory's report |
| `GET …/units/:serial`, `GET …/chips/:chip` | auditor | A history, 200 records at a time. Pass `?skip=200` for more |
| `GET …/contradictions` | auditor | The open contradictory histories, up to `?limit=` (50, at most 200). A page may be short or empty. While there's a `next`, pass it as `?from=` for more |
| `POST …/rulings` | vendor, and for some actions auditor | Makes a ruling |
| `GET …/rulings`, `GET …/rulings/:id` | auditor | The `rulings`, oldest first and 50 at a time, or one of them. Pass `?skip=50` for more |
| `GET /healthz` | anyone | Says whether the server is ready |

A record has `at`, `station`, `serial`, `chip` and one of these as its `event`:

| Event | Meaning |
|-|-|
| `programmed` | The chip was given firmware, at the feature `level` |
| `test_passed`, `test_failed` | The unit was tested |
| `chip_replaced` | `old_chip` was taken out of the unit, and `chip` was fitted. Programming it is a record of its own |
| `scrapped` | The whole unit was scrapped. A chip that was replaced needs no such record |

A unit's replacements at one instant are read in a line, each taking out the chip that the one before
fitted. If they make no such line, as when a chip comes back, they're read in the order of their
factories, their stations and then the chips that went in. That may flag an honest unit, or show the
wrong `chip` and `status`, so give such replacements different times. A `history` always lists them
in that second order.

Each contradiction has a `kind`, and the records that are its `evidence`:

| Kind | Meaning |
|-|-|
| `serial_on_two_chips` | No chain of replacements links the chips, or one passed a test while another was fitted |
| `chip_with_two_serials` | One chip's identifier appears on two units |
| `passed_after_write_off` | A scrapped unit or a replaced chip passed a test, and lost its credit |
| `programmed_after_write_off` | A scrapped or replaced chip was programmed again |
| `passed_without_programming` | A chip passed a test, but no log says that it was programmed |
| `passed_before_programming` | A chip passed a test more than 24 hours before its first programming. The evidence is its earliest pass, and then that programming |
| `programmed_too_often` | A chip has more than 10 programmings, whatever their levels, serial numbers and factories. The evidence is the first and the eleventh |
| `fitted_after_write_off` | A chip's `fate` is `written_off`, and a replacement that fits it, in any unit, is dated later than all of its write-offs. The evidence is the last write-off, and then the first such replacement. The credit stays, since only a pass shows that the chip works |

A chip or a serial number may be in at most 10,000 of each factory's records. An upload that would pass
that gets 409 with the code `history_too_long`, and none of it is kept. Its `field` names a record at
fault. A reference unit that's tested every day can reach the limit. Its station should then leave that
unit's records out, and send the rest of the upload again. If those tests have to be logged, change to a
new reference unit, with a chip and a serial number of its own.

An error is JSON, with an `error` code, a `message` and often the `field` at fault.

## Lost credits

A factory's list has each chip whose `fate` is `revived`, and for which that factory is charged, even if
its history is settled. It follows late logs and rulings at once.

| Field | Meaning |
|-|-|
| `chip` | The identifier |
| `points` | What the factory is charged for the chip, whatever the agreed percentage |
| `evidence` | The scrap or replacement, and then the pass that disproved it, as in the chip's `passed_after_write_off`. A factory's may differ, as below |

A factory is never shown a record that another factory logged. If its own records are enough to revive the
chip, its `evidence` is what it would be if no other factory had logged anything, which may not be what
auditors see. Otherwise it gets just those of the two that it logged. **If you see fewer than two records, ask
an auditor,** who gets both from the same list.

A page takes longer if the agreement has very many flagged chips. With a million, it took up to 0.6 seconds.

## Rulings

A ruling has an `action`, a `reason` of 1 to 1,000 bytes, and 1 to 200 things to act on, all or none.

| Action | Who | It names |
|-|-|-|
| `set_aside`, `restore` | vendor | `records`, each as it was uploaded, plus its `factory` |
| `settle`, `reopen` | auditor, vendor | `histories`, each a `serial` or a `chip`, with its `version` |

The reply is 201, with those fields, an `id` that counts from 1 in each agreement, `at`, and `by`, which is
`vendor` or the key's id. A refusal is 409, and its `field` names the first thing at fault:

| Code | Meaning |
|-|-|
| `not_stored` | There's no such record or history |
| `history_changed` | That isn't the history's current version |
| `nothing_to_do` | It's already as asked, or the history has no contradiction |

Once a record is set aside, everything is counted and flagged as if it had never been uploaded. It stays
in the histories that it names, with the ruling's id as `set_aside`, and no `work` or `points`. A history
with nothing else left has no `status` or `fate`, and such a unit has no `chip`.

Settling changes no count. Every history has a `version`. One with contradictions also has a `state`,
`open` or `settled`, and as `ruling` the id of the last `settle` or `reopen` that named it. Any change of
version opens it.

The list of contradictions takes `?state=settled` or `?state=all`, `?kind=`, and `?factory=`, which keeps
the histories where that factory has a record that isn't set aside. They combine. A name that isn't one of
the agreement's factories gets 404, and an empty one filters nothing.

## What the logs can't show

- The service takes a factory's word for a scrap or a replacement, and credits it up to the percentage.
  That's so even where the record clears a flag, or differs only by its station from one that was set aside.
- The logs can't tell rework from new units that are all logged under one chip and serial number. So up to
  10 such units cost one license, and go unnoticed.
- A pass that's wrongly dated before its unit's scrap leaves the credit in place. It's flagged only if it's
  dated over 24 hours before the chip's first programming, and even then it changes no count, since nobody
  knows when the test really ran. So a station whose clock was reset can hide a pass, unflagged, if it also
  programmed the chip.

## What's proved, and what's tested

The rules for charging, crediting and flagging one chip or unit are proved. That the stored counts and
flags keep up with those rules, as logs and rulings arrive, is only tested. Reports and lists are made from
what's stored, so they all share that gap. A flag marks a history that has a contradiction.

**Proved,** given the records of one chip or unit that aren't set aside:
- Only a chip's first programming takes a license. Each later one costs what its level's price
  exceeds all that was paid before, if anything, and is charged to the factory that logged it.
- A chip is a failure just when it was scrapped or replaced, and neither it nor the scrapped unit
  passed a test then or later. A factory's failed points for it are what it paid for it, or else none.
- The same records in any order make the same history, from which counts and flags are worked out.
- Reading a unit's history adds no record, and leaves no repeated replacement in. It leaves a record out
  only if it keeps the same replacement from then or earlier, with no other dated between them. The
  order of one instant's replacements is only tested.
- As it's read, a unit is flagged just when it has had several chips and one of them is in no
  replacement, or its passes and replacements disagree about which chip was fitted. So replacements that
  merge or fork are flagged, and so is a pass by a chip that was taken out and not put back. A unit with
  one chip isn't, and nor is a single repair, however often it was scanned, whose old chip passed only
  before the first scan, and whose new one only from then on.
- Of the chips that were programmed for a unit, at least one isn't taken for a replacement, and if the
  unit isn't flagged, exactly one. Carrying that into `new_units` and a history's `work` is only tested.
- Each of the other seven kinds of contradiction is reported just when a chip's records have it, with
  records that show it. For `programmed_too_often` those are the first programming and the eleventh. For
  `fitted_after_write_off`, that it's the first late fitting, and how ties go, are only tested.
- A chip with no contradiction has at most 10 programmings. If it was ever written off, each replacement that
  fitted it has a write-off at that time or later.

**Proved** of finding those records, among the ones that aren't set aside: a unit gets all of its agreement's
records of that serial number, and no others. A chip gets every record that was filed under it or took it
out, and none of another agreement's. That an upload files each record under the right chip is only tested.
So is finding a scrapped unit's later pass with a different chip.

**Proved** of an upload: adding its records reads only the histories of the chips and units that they
name. When a new record shows a unit passing, every chip that had been scrapped in that unit by then is
found, and no chip is found wrongly. Taking those chips' credit away is only tested.

**Proved,** given a factory's stored counts:
- Its report shows those counts. The credit in it is all that its failures cost or all that the
  percentage allows, whichever is less, and `may_build` is as many units as its remaining points cover.
- If it picks one level, and builds no more new units than it's told it may at that level, it stays within
  its allowance. That holds unless other logs or a ruling add to its charges or take its credit away, or the
  vendor lowers the allowance or the percentage.

**Proved** of the lost credits:
- A chip is listed only if it was scrapped or replaced and a pass disproves that, by records that aren't
  set aside. Its `points` are the factory's stored charge for that chip, and are more than 0.
- A factory's key gets only that factory's list, and as evidence only records that it logged.
- Reading the list saves nothing, as the compiler checks of every `GET` route.

That no chip is missed or repeated, which records are the evidence, and what `next` shows are only tested.

**Proved** of access:
- The checks for reading admit just the vendor, the agreement's auditors and, for its own report and lost
  credits, the factory. The one for uploading admits only the agreement's factories. The one for rulings
  admits just the vendor and, to settle or reopen, the agreement's auditors.
- When a factory asks for any factory's report, the answer or refusal depends on nothing stored but its own
  key, terms, allowance and counts. The check on auditors' routes always refuses it, and gives away no more.
- Its list of lost credits has no such proof. Another factory's records of the same chip or serial number can
  change that list, as they can its counts. That the other's remaining records can't is only tested.
- Those proofs don't cover sign-in, or that each route makes its check. Nor do they cover the reply to
  an upload, or what auditors are sent. All of those are only tested.

**Proved of every route,** and of the corrections that the first start makes to older data. These are also
checked on every change:
- A record is never changed or removed, even as it's set aside or restored, and a factory logs only in its
  own name. That records survive a crash is only tested.
- A ruling is never changed or removed, and its `by` is whoever made it, who is the vendor or one of
  the agreement's auditors.
- Records are set aside or restored only along with a ruling by the vendor. An auditor changes no count
  or flag.
- A history is settled only along with a ruling, and is no longer settled once a record that names it is
  added, set aside or restored.
- No key changes another agreement's counts, flags or settlements, and a ruling or a correction changes
  only those of the one agreement that it's for.
- A correction never changes anyone's charged or failed points.
- A factory's totals of charged and failed points change by just as much as its points for single chips do.

The first of these rests on a check, whenever a record is stored, that it overwrites no other. The last
rests on a check that a chip's points go to the right factory's total. The proofs about stored data take the
store's word for how its tables work.

**Only checked on every change,** which isn't saved otherwise: a level keeps its price once its agreement
has a record, and only the vendor changes terms, allowances and keys. A test breaks each of these rules and
those above, to see that it's refused.

**Only tested:**
- That a record that's sent again is ignored, and the stored counts and flags are kept up to date as
  logs arrive. So it's tested, and not proved, that uploads in any order give identical counts. The
  ledger is compared with a model that has its own rules for counts and flags, in random orders and
  batches, with several agreements, stations and prices. The server's reports and lists of
  contradictions are compared with it too, through restarts and changes of terms and allowances.
- That a ruling acts on just what it names, and that counts, flags and histories are then those of a fresh
  upload of the rest. Random uploads and rulings are compared with the model, in the ledger and through
  the server.
- That a version changes just when it should and never comes back, that a settlement of an old version is
  refused, and that a new kind of contradiction opens a settled history. The list's filters and the
  numbers of open and settled histories are compared with the model too.
- That the lost credits have every chip that they should, once and in order, against the same model, through
  random uploads and rulings, restarts and old data, and however the pages are cut. That a factory's pages
  are the same whatever another factory has done with other chips and units. That if its own records revive a
  chip, its evidence is what they would give alone, against a ledger that has only those.
- The counts of new units, replacements, reprogrammings and upgrades, against the same model, and that a
  unit is counted as one new unit however often its chips are swapped, and whichever were dead.
- That an earlier release's data opens with the counts and flags of a fresh upload. The tests forge that
  data, with every flag and spare wrong, or with flags and settlements that lack the two newest kinds.
- That any valid prices are taken until an agreement's first record, and that reports follow them, against the
  model. That each read which names a factory gets 404 unless the agreement has it, with drawn names.
- That an upload is within the quotas just when that factory's own log is, that each chip and serial
  number that's accepted can be looked up, and that pages list each contradiction once and limit
  their work.
- That a customer gets the same replies and refusals whatever other customers have stored, and a
  factory whatever another has done with other chips and units. Each is one scene, played with the
  secret and without it. Neither covers how long a reply takes, or a server that's out of memory or
  disk, which all customers share.
- Sign-in, a unit's status and the JSON, by examples. Simulations test crashes, full disks
  and uploads and rulings at the same time, and a script runs the built server on its largest inputs.

A second script stores two million records in the longest histories allowed. It takes over five
minutes, so the gate doesn't run it:

    stet build
    PROGRAM=$PWD/tmp/main DATA=$(mktemp -d) PORT=8099 URL=http://127.0.0.1:8099 stet run slow/crowded.stet
