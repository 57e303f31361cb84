# Notes

## Open questions
SPEC.md is a brief, so these were decided without the owner.
- **Does a replacement chip use a license?** Here it does, and the chip that came out counts as a
  failure, to be credited within the agreed percentage. If replacements were free, a factory could
  report any number of new chips as replacements.
- **What is the percentage a percentage of?** Here it's of what each factory has been charged, so a
  factory with a bad yield can't use up another's credit.
- **Is a failed test a failure?** Not by itself, since the unit may yet be repaired. Only a chip
  that was scrapped or replaced is credited.
- **Can a lost scrap credit come back?** Here it can't, even if the unit is scrapped again.
  Otherwise one more line in a log would undo the loss.
- **What if a pass and a scrap have the same time?** Nobody can tell which came first, so the credit
  is lost and the auditor is shown both.
- **Is a chip that was taken out and put back still a failure?** Here it is, until it passes a test.
  The alternative is to take its credit away as soon as it's fitted again.
- **What if a scrap names a chip that had already been taken out?** Here only the chip that it names is
  written off, so the fitted one earns no credit, and nothing is flagged. The alternative is to flag it.
- **Do factories share an allowance?** Here each has its own. Two factories that are offline for
  days would otherwise both be told that they may build the same units.
- **Is a chip the same chip under another agreement?** Here it isn't. Each agreement counts its own
  chips and serial numbers, so a chip that's programmed under two is charged under both.
- **Can the stations' clocks be trusted?** Here they decide what's "later". A record that's dated
  over ten minutes ahead of the server is refused, but a clock that's behind can't be told from a late
  upload. So a pass that's dated before its unit's scrap leaves the credit in place.
- **Is a chip that passed a test charged, if no log says that it was programmed?** Here it's only
  flagged, since its level isn't known and the log may yet arrive.
- **What about a reference unit that's tested every day for years?** Once a factory has 10,000 records
  of it, each upload with another is refused whole, until the station leaves them out. The alternative
  is to skip just those records, but then a pass that costs a credit could go unnoticed.
- **May many factories scrap units under one placeholder serial number?** Here they may, and a pass with
  that number takes away all of their credits. From about 100,000 such scraps, which takes ten factories
  at their limit, that pass is too much work and gets 422. A limit that they shared would prevent that,
  but would let one factory keep another's scraps out.
- **Can a mistaken record be withdrawn, or a contradiction marked as settled?** Not here. The vendor
  can make up for a mistake by changing the allowance.

## Rules that must always hold
1. Reprogramming a chip never uses a second license, and raising its feature level costs only the
   difference, whichever factories do it.
2. A scrapped unit that later passes a test loses its scrap credit.
3. A factory is never credited more than the agreed percentage, or more than its failures cost.
4. Uploading the same logs in any order, or more than once, gives identical counts.
5. A factory is never told that it may build more than its allowance covers.
6. A serial number on two chips is shown to the auditor, unless a chip replacement explains it, and
   no record that was accepted is ever lost or changed.
7. A factory logs only in its own name and sees only its own counts. Nobody but the vendor sees
   another customer's data, or changes the terms. No upload or correction changes another
   agreement's counts or flags.
8. Starting the server never changes what anyone is charged or credited.
9. A unit that has a programmed chip, and no contradiction on it or its chips, is exactly one new unit.

## Other rules
- The factory that programmed a chip first, by the logs' times, pays for its license, and one that
  upgrades it pays the difference. A tie goes to the factory whose name sorts first. So a late log can
  move a charge from one factory to another.
- A chip counts as a replacement only if a replacement fitted it to the unit that it was first
  programmed for, and some chip that had come out of that unit by then, or came out for it, has a
  programming with that serial number. Otherwise it's a new unit. So is a chip that came out before any
  replacement put it in, such as a first chip that's put back. A late log can change which it is.
- Lowering a chip's level refunds nothing, and raising it again to a level that it has had is free.
- A failed chip is credited to those who paid for it, whoever scrapped it. Credit is rounded down to a
  whole point. Failures beyond the percentage are credited later, as the factory builds more.
- A scrap credit is lost if the chip passes under any serial number, or the serial number passes with
  any chip. A replaced chip's credit is lost only if that chip passes.
- `may_build` doesn't count on credit that further building would free, and can't know of logs that
  haven't arrived. Its levels are alternatives, and don't add up.
- Logs are accepted from a factory that's over its allowance. Its `remaining_points` are then negative.
- A contradiction is listed for as long as the records have it, so a late log can clear one. Apart from
  a lost credit, it changes no count.
- A replacement with the same old and new chips as the unit's one just before it is a repeat, whatever
  its time, station or factory. It's kept, and counts among the factory's `records`, but doesn't flag
  the unit or change its chip or status. The first of them says when the chip was changed.
- A level's price never changes, and no level may cost less than the one below. Higher levels can be
  added, up to 64. A new percentage applies to all that has been built.
- Records that are the same in every field, and from the same factory, are one record. Times are
  compared to the microsecond, in any time zone.
- Chip identifiers and serial numbers are up to 64 ASCII characters with no spaces, and must have a
  letter or a digit. Their case is ignored, and they're shown in capitals. Punctuation counts. Split at
  `/`, `\` and `;`, they can't have `.` or `..` as a part, since no address could ask for their
  histories.
- A station's name is any text of 1 to 64 bytes, and its case counts.
- Agreements and factories are named with up to 64 lower-case letters, digits and hyphens, and can't
  be removed. To shut a factory out, revoke its keys.
- Two factories that handle the same chip or unit can tell so from their own counts.
- An upload that names hundreds of long histories may need over a second of work. It then gets 422,
  and has to be sent in smaller parts.
- A chip or a serial number may be in at most 10,000 of each factory's records. An upload that would
  pass that, or the factory's quota, gets 409 and none of it is kept. What other factories have logged
  counts toward neither. Rule 4 is about the uploads that were accepted.
