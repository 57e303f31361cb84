# Factory Firmware Allowance

An HTTP service that counts licensed sensor modules across contract factories. Programming stations
upload their logs, in any order and however late. The service tells rework from new production,
credits failures up to an agreed percentage, tells each factory how many more units it may build,
and shows auditors the histories that contradict themselves.

Licenses are priced in points, with a price for each feature level. A chip costs the price of the
highest level that it has ever been programmed to. NOTES.md has the finer rules, and the questions
that are open.

## Running it

    stet build
    export VENDOR_TOKEN=$(head -c 24 /dev/urandom | base64)
    tmp/main &

`HOST` (127.0.0.1) and `PORT` (8080) say where it listens, `HOSTS` lists the names that it answers
to, and `DATA` (data) is the folder for its data. `MAX_FACTORY_RECORDS` (10,000,000) is how many
records a factory may store. It speaks plain HTTP, so put it behind a proxy that has TLS.

All records are also held in memory. A million units with two records each took 500 MB, and 8 seconds
to start.

## An example

The vendor sets up an agreement and a factory, and gives the factory a key:

    ACME=127.0.0.1:8080/agreements/acme
    VENDOR="Authorization: Bearer $VENDOR_TOKEN"
    curl -X PUT $ACME -H "$VENDOR" --json '{"prices": [10, 15], "failure_credit_percent": 2.5}'
    curl -X PUT $ACME/factories/dongguan -H "$VENDOR" --json '{"allowance": 1000}'
    KEY=$(curl -s -X POST $ACME/factories/dongguan/keys -H "$VENDOR" | sed 's/.*"token":"\([^"]*\)".*/\1/')

A station uploads its log. Chip A1 is programmed and upgraded, and then B2 gets the same serial number:

    curl $ACME/logs -H "Authorization: Bearer $KEY" --json '{"records": [
      {"at": "2026-12-01T09:00:00+08:00", "station": "line-1", "serial": "SN1", "chip": "A1", "event": "programmed", "level": 1},
      {"at": "2026-12-01T09:05:00+08:00", "station": "line-1", "serial": "SN1", "chip": "A1", "event": "programmed", "level": 2},
      {"at": "2026-12-01T09:09:00+08:00", "station": "line-2", "serial": "SN1", "chip": "B2", "event": "programmed", "level": 1}
    ]}'

The factory has been charged 25 points, so it may build 97 more at level 1, or 65 at level 2. The
vendor or an auditor finds SN1 among the contradictions:

    curl $ACME/factories/dongguan -H "Authorization: Bearer $KEY"
    curl $ACME/contradictions -H "$VENDOR"

## Routes

Each takes a bearer token. `…` stands for `/agreements/:agreement`. The vendor may call whatever an
auditor may. A key works for one agreement, and its token is shown only once.

| Route | Who | What it does |
|-|-|-|
| `GET /agreements` | vendor | Lists the agreements |
| `PUT …` | vendor | Sets `prices`, from level 1 up, and `failure_credit_percent` |
| `PUT …/factories/:factory` | vendor | Sets the factory's whole `allowance`, in points |
| `POST …/factories/:factory/keys`, `POST …/auditor-keys` | vendor | Issues a key |
| `GET …/keys`, `DELETE …/keys/:id` | vendor | Lists the keys, or revokes one |
| `POST …/logs` | factory | Takes up to 2,000 `records`, all or none. It's safe to send them again |
| `GET …/factories/:factory` | that factory, auditor | Counts, credit, remaining points and `may_build` |
| `GET …` | auditor | The terms, the total counts and every factory's report |
| `GET …/units/:serial`, `GET …/chips/:chip` | auditor | A history, 200 records at a time. Pass `?skip=200` for more |
| `GET …/contradictions` | auditor | The contradictory histories, up to `?limit=` (50, at most 200). Pass `next` as `?from=` for more |
| `GET /healthz` | anyone | Says whether the server is ready |

A record has `at`, `station`, `serial`, `chip` and one of these as its `event`:

| Event | Meaning |
|-|-|
| `programmed` | The chip was given firmware, at the feature `level` |
| `test_passed`, `test_failed` | The unit was tested |
| `chip_replaced` | `old_chip` was taken out of the unit, and `chip` was fitted. Programming it is a record of its own |
| `scrapped` | The whole unit was scrapped. A chip that was replaced needs no such record |

Each contradiction has a `kind`, and the records that are its `evidence`:

| Kind | Meaning |
|-|-|
| `serial_on_two_chips` | No chain of replacements links the chips, or one passed a test while another was fitted |
| `chip_with_two_serials` | One chip's identifier appears on two units |
| `passed_after_write_off` | A scrapped unit or a replaced chip passed a test, and lost its credit |
| `programmed_after_write_off` | A scrapped or replaced chip was programmed again |
| `passed_without_programming` | A chip passed a test, but no log says that it was programmed |

An error is JSON, with an `error` code, a `message` and often the `field` at fault.

## What's proved, and what's tested

**Proved,** given the records of one chip or unit:
- Only a chip's first programming takes a license. Each later one costs what its level's price
  exceeds all that was paid before, if anything, and is charged to the factory that logged it.
- A chip is a failure just when it was scrapped or replaced, and neither it nor the scrapped unit
  passed a test then or later. A factory's failed points for it are what it paid for it, or else none.
- The same records in any order make the same history, from which counts and flags are worked out.
- Two chips with one serial number go unflagged only if a replacement took one of them out, and a
  unit that has had only one chip is never flagged for that.

**Proved,** given a factory's counts:
- Its credit is all that its failures cost or all that the percentage allows, whichever is less.
- If it builds no more new units than it's told it may, at any one level, it stays within its
  allowance, unless other logs add to its charges or take its credit away.

**Proved** of the access checks: they admit just the vendor, the agreement's auditors and, for its own
report, the factory. That each route makes its check is only tested.

**Checked on every change,** which isn't saved otherwise: a record is never changed or removed, a
factory logs only in its own name, a factory's charged and failed points move by just what its chips'
do, a level keeps its price, and only the vendor changes terms, allowances and keys.

**Only tested:** finding a chip's or a unit's records, ignoring repeats, and keeping the totals and
flags up to date as logs arrive. Those are compared with a plain model, in random orders and batches.
So are the counts of new units, replacements, reprogrammings and upgrades. Examples test the other
contradictions, that honest repairs aren't flagged, sign-in, the quotas and the JSON. Simulations
test crashes, full disks and uploads at the same time, and a script runs the built server on its
largest inputs.
