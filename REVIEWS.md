# Reviews

Gaps 3, 12, 13 and 14 have since been dealt with, as README.md describes. For gap 1, the owner has decided that
a factory never sees another's record. The others stand.

## 2027-01-07, after the list of lost credits

**No bug was found.** All of this was tried on the built server:
- 1,000 random runs of uploads, rulings and settlements by three factories, six runs at a time. Points,
  lost credits, evidence, versions and pages were checked after each step, against a model written from
  NOTES.md. Each run was then compared with a fresh upload in another order, and read again after a kill.
- Times from year 0 to 9999, leap seconds, identifiers full of punctuation, odd station names, bad limits
  and cursors, repeated idempotency keys, and strangers' and other customers' keys.
- The largest upload and page of rulings. With 8 million of another factory's chips flagged, a page of lost
  credits took a second. With 3 million, six readers at once didn't hold up another customer's uploads.
- A kill during four callers' uploads, which lost nothing that was acknowledged. A second server on the
  same folder, and a data file cut short, were both refused at the start.
- Data written by the last release before rulings, which kept its counts and had the right lost credits.

### For the owner to decide
Each of these follows from README.md or NOTES.md, but could hurt someone. The worst come first. Level 1
costs 10 points, and the failure credit is 100 percent.

1. **One factory can take away another's credit, and the loser isn't shown why.** East programs 50 chips and
   scraps them under the serial number `NONE`. West logs one pass of its own chip Z under `NONE`. East's
   credit falls from 500 to 0, and its list has the 50 scraps and no pass. If west logged the scrap too, a
   chip's `evidence` is empty. Nothing says that a record was left out, so the manager still has to ask an
   auditor. Should the list say so, and should a pass by another factory count without a ruling?
2. **A tester that's a few hours slow keeps a scrap credit alive, unflagged.** A is programmed at 09:00 and
   scrapped at 10:00. It passes at 11:00, on a tester whose time zone is 8 hours out, so that's logged as
   03:00. East keeps the 10 points, and there's no contradiction, though the pass is dated six hours before
   the chip had firmware. Is 24 hours too much slack for a chip that's being credited?
3. **Units that are all logged under one chip and serial number cost one license, unflagged.** A hundred
   rounds of programming and passing A under S cost 10 points. They show only as 99 `reprogrammings`. The
   spec makes reprogramming free, but should so many be shown to the auditor?
4. **A replacement that's never logged as programmed makes a working unit free.** A is programmed, B
   replaces it, and B passes. East is charged 10 and credited 10. B is flagged, but nobody is charged for it
   unless the factory logs the programming.
5. **The time of a competitor's pass can be worked out, though it's left out of the evidence.** West's unit
   W1 passed once. East scrapped ten chips of its own under W1, a second apart. Just the six that were dated
   up to that pass came onto its list, which gives the second. East's counts would tell it the same. It has
   to know the serial number, and auditors see the flags.
6. **Scrapping a repaired unit under its old chip loses a credit, unflagged.** B replaces A and is
   programmed, and the scrap names A. The unit is `scrapped`, but east is credited 10 of its 20 points. B
   isn't among its lost credits, and there's no contradiction.
7. **A chip that's taken out and put back at one instant can get an honest unit flagged, by its name.** With
   A to B and B to A at the same time, and then a pass by A, the unit has `serial_on_two_chips` and shows
   chip B. With the two names swapped, the unit isn't flagged.
8. **A limit can keep out a pass, or a whole log.** Fifteen factories each scrapped 9,999 chips under
   `NONE`. A single pass under it got 422, so all of the credits stood. With ten factories it was accepted.
   And a reference unit's 10,001st record gets 409 for its whole upload, new units included, until the
   station leaves that record out.

## 2027-01-07, a second look where the first didn't go

**No bug was found.** All of this was tried on the built server:
- Data written by the first release, and by the one before repairs were mended: 60,000 random records in two
  agreements, with the first start killed three times. Reports, contradictions and lost credits matched a
  fresh upload.
- Full memory, a write that the disk refuses, a data folder behind a link, and one that's moved or replaced
  while in use. Nothing that was acknowledged was lost. With memory full, it could still revoke a key, make
  a ruling and restart.
- The vendor's routes, with odd prices, percentages and allowances. Bodies that are cut short, doubled,
  compressed or not UTF-8. Setting records aside by the times that a history shows, to the microsecond.
- 500 races of two auditors settling one history, against uploads or the vendor's rulings. Settling each
  page of 300 long histories while following `next`, which listed each once.
- The list's filters over 300,000 flags during heavy uploads, which took up to 1.6 seconds a page. Forty
  callers sending uploads that get 422 held up another customer's by about a second.

### For the owner to decide
These go on from the eight above, with the same terms. The worst come first.

9. **A factory can clear its own duplicate serial number, and be credited for it.** East programs and passes
   C under U, and then D under U. U is flagged, and east pays 20 points. East then uploads a replacement of C
   by D, dated between them. U leaves the list, even with `?state=all`, and east is credited 10, though C's
   only test was a pass. A history doesn't show when a record arrived, so this looks like any honest repair.
   Should auditors be shown the contradictions that a late log has cleared?
10. **A factory can undo the vendor's ruling, unflagged.** The vendor sets aside a false scrap of A, and
    east's credit falls from 10 to 0. East sends the same scrap with the station `L1` in place of `l1`. That's
    a new record, so the credit is 10 again, and no list of contradictions has A.
11. **A station whose clock was reset can still hide a pass.** It programs A and later passes it, both dated
    1970. Between the two, another station scraps A, in 2026. East keeps the 10 points with no flag, since the
    pass isn't before the programming. Should a date that's decades old be refused or flagged?
12. **A chip that's taken out and put back stays credited while it's in the unit.** A is programmed and
    passes, B replaces it, and A replaces B. With no further test, the unit is `untested` and has chip A, east
    is credited all 10 points, and nothing is flagged.
13. **A mistyped filter looks like a clean factory.** With one contradiction of east's, `?factory=East` and
    `?factory=eats` each get 200 and an empty list. Should a factory that doesn't exist get 404 here too?
14. **A mistyped price is for good, even before any upload.** Changing [100, 15000] to [100, 150] on an
    agreement with no records gets 409. It can't be removed either, so the customer needs a new name and keys.
15. **One factory can stop every customer's uploads.** With a memory limit of 1 GB and the default quota, east
    filled it at 2.2 million records, and another customer's single record got 507. Records can't be removed,
    so it takes more memory to get going again. README.md says to lower the quota, but nothing checks that.
16. **Identifiers that only the first release took can't be ruled on.** It stored the serial number `S/../1`
    on two chips, and a scrap of the chip `./C`. Now settling that unit, setting that scrap aside and
    uploading a pass by that chip each get 400. It matters only if stored data has such identifiers.
17. **A factory can make the auditor's list slow.** East logged 200 chips with 10,000 scraps each, and later
    passes, so that 60 units each had all of those chips. A page then held one such unit, and took 5 to 7 seconds.
