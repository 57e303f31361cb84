# Notes

## Open questions
None.

## Rules that must always hold
Where these speak of what was logged, they mean the records that aren't set aside.

1. Reprogramming a chip never uses a second license, and raising its feature level costs only the
   difference, whichever factories do it.
2. A scrapped unit that later passes a test loses its scrap credit.
3. A factory is never credited more than the agreed percentage, or more than its failures cost.
4. Uploading the same logs in any order, or more than once, gives identical counts and flags,
   whichever release took them.
5. A factory is never told that it may build more than its allowance covers.
6. A serial number on two chips is shown to the auditor, unless a chip replacement explains it. Once
   it's settled, it's shown among the settled ones.
7. A factory logs only in its own name, sees only its own counts, and never sees another's record. Nobody
   but the vendor sees another customer's data, or changes the terms. No upload, ruling or correction
   changes another agreement's counts, flags or settlements.
8. Starting the server never changes what anyone is charged or credited.
9. A unit that has a programmed chip, and no contradiction on it or its chips, is exactly one new unit.
10. Counts and contradictions are always those of a fresh upload of just the records that aren't set
    aside, whatever the order of uploads and rulings.
11. A settlement never hides a record of its unit or chip, or a kind of contradiction, that came after
    the version that it named.
12. No record that was accepted is ever lost or changed, even if it's set aside, and nor is any ruling.
13. Only the vendor sets records aside or restores them, so only the vendor's rulings can move points.
    Factories can't make or read rulings.
14. A chip is among a factory's lost credits, once, just when it's revived and the factory is charged for
    it, whatever the order of uploads and rulings.
15. Reading the lost credits changes no count, version or settlement.
16. A chip that has more than 10 programmings is shown to the auditor.
17. A chip that's credited as a failure is shown to the auditor, if it was fitted to a unit later than it
    was last written off.
18. If a factory's own records show why it lost a credit, other factories' logs don't change that chip's
    evidence for it.
19. Once an agreement has a record, even one that's set aside, a level's price never changes.

## Other rules
- A replacement chip uses a license, and the chip that came out counts as a failure.
- Only a chip that was scrapped or replaced is credited. A failed test isn't a failure by itself.
- The percentage is of what each factory has been charged, and each factory has its own allowance.
- Each agreement counts its own chips and serial numbers, so a chip that's programmed under two is
  charged under both.
- A chip that passed a test, but that no log says was programmed, is flagged and isn't charged.
- The factory that programmed a chip first, by the logs' times, pays for its license, and one that
  upgrades it pays the difference. A tie goes to the factory whose name sorts first. So a late log can
  move a charge from one factory to another.
- A chip counts as a replacement only if a replacement fitted it to the unit that it was first
  programmed for, and some chip that had come out of that unit by then, or came out for it, has a
  programming with that serial number. Otherwise it's a new unit. So is a chip that came out before any
  replacement put it in, such as a first chip that's put back. A late log can change which it is.
- Lowering a chip's level refunds nothing, and raising it again to a level that it has had is free.
- A failed chip is credited to those who paid for it, whoever scrapped it. Credit is rounded down to a
  whole point. Failures beyond the percentage are credited later, as the factory builds more.
- A scrap credit is lost if the chip passes under any serial number, or the serial number passes with
  any chip. A replaced chip's credit is lost only if that chip passes, even if it has been put back.
- A lost scrap credit comes back only if the vendor sets aside every pass that disproves the scrap, or
  every scrap that's disproved. Scrapping the unit again doesn't bring it back.
- A lost credit is listed with its `points` even if the factory may see none of its `evidence`.
- A factory that only reprogrammed a revived chip, for no points, has lost no credit for it.
- The pages of a factory's lost credits, and their `next`, never show another factory's chips or how many
  there are. An empty page's `next` can name one of its own chips that has some other contradiction.
- If a pass and a scrap have the same time, the credit is lost and the auditor is shown both.
- A scrap writes off only the chip that it names. If that one had already been taken out, the fitted
  one earns no credit, and nothing is flagged.
- The stations' clocks decide what's "later". A record that's dated over ten minutes ahead of the
  server is refused. A pass that's dated before its unit's scrap leaves the credit in place.
- Setting a record aside can move a charge to another factory, even beyond its allowance, and can make
  a new contradiction. Settling changes no count.
- A record that's set aside still counts toward `history_size`, its factory's `records` and the limits.
  If it's sent again, it's a repeat and stays set aside.
- A ruling is all or none. It keeps each thing once, spelled as a history would show it. The limit of 200
  is on the list as it's sent, repeats included.
- A refused ruling names the first thing in its list that has any fault, with that thing's first code.
  A record that no upload could have had, for its level, time or factory, is `not_stored`.
- A history's `version` changes just when a record that names its serial number or chip is added, set
  aside or restored, or its kinds of contradiction change. It never goes back to an earlier one, and any
  change opens the history.
- A scrapped chip's history also shows its unit's next pass with another chip, unless that pass or the
  scrap is set aside. That pass counts for `?factory=`. It doesn't name the chip, so it changes the
  chip's version only if it changes its kinds.
- `may_build` doesn't count on credit that further building would free, and can't know of logs that
  haven't arrived. Its levels are alternatives, and don't add up.
- Logs are accepted from a factory that's over its allowance. Its `remaining_points` are then negative.
- A contradiction lasts for as long as the records have it, so a late log or a ruling can clear one, even
  if it's settled. Apart from a lost credit, it changes nobody's points.
- A replacement with the same old and new chips as the unit's one just before it is a repeat, whatever
  its time, station or factory. It's kept, and counts among the factory's `records`, but doesn't flag
  the unit or change its chip or status. The first of them says when the chip was changed. For
  `fitted_after_write_off` it counts like any other record, so it can flag the chip that went in, or clear
  the one that came out.
- Where records have the same time, the history's order decides which is the evidence for
  `programmed_too_often` or `fitted_after_write_off`. A fitting at the very time of the last write-off isn't
  flagged.
- No level may cost less than the one below. Higher levels can always be added, up to 64. A new
  percentage applies to all that has been built.
- An upload that's empty or refused stores no record, so it doesn't fix the prices.
- Records that are the same in every field, and from the same factory, are one record. Times are
  compared to the microsecond, in any time zone.
- Chip identifiers and serial numbers are up to 64 ASCII characters with no spaces, and must have a
  letter or a digit. Their case is ignored, and they're shown in capitals. Punctuation counts. Split at
  `/`, `\` and `;`, they can't have `.` or `..` as a part, since no address could ask for their
  histories.
- A station's name is any text of 1 to 64 bytes, and its case counts.
- Agreements and factories are named with up to 64 lower-case letters, digits and hyphens, and can't
  be removed. To shut a factory out, revoke its keys.
- Two factories that handle the same chip or unit can tell so from their own counts.
- An upload that names hundreds of long histories may need over a second of work. It then gets 422,
  and has to be sent in smaller parts.
- So may a ruling, and none of it is then kept. Setting a pass aside reads the history of each chip that
  may get its credit back, so one pass is too much if that's about 50,000 chips, or dozens with the longest
  histories. The vendor can then set those scraps aside in parts, then the pass, and restore the scraps.
- Factories may scrap many units under one placeholder serial number, and a pass with that number takes
  away all of their credits. From about 100,000 records of one serial number, which takes ten factories
  at their limit, a single record of it can be too much work, and gets 422.
- An upload that would pass the factory's quota gets 409, as at the limit on a history, and none of it is
  kept. What other factories have logged counts toward neither. Rule 4 is about the uploads that were
  accepted.
