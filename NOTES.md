# Notes

## Open questions
None.

## Rules that must always hold
Where these speak of what was logged, they mean the records that were accepted and aren't set aside.

1. Reprogramming a chip never uses a second license, and raising its feature level costs only the
   difference, whichever factories do it.
2. A scrapped unit that later passes a test loses its scrap credit.
3. A factory is never credited more than the agreed percentage, or more than its failures cost.
4. A factory is never told that it may build more than its allowance covers.
5. Counts and contradictions are always those of one fresh upload of what was logged, whatever the order
   of uploads and rulings, however often a record was sent, and whichever release took it.
6. A unit that has a programmed chip, and no contradiction on it or its chips, is exactly one new unit.
7. The auditor is shown each of these, among the open histories or the settled ones:
   - a serial number that's on two chips, unless a chip replacement explains it
   - a chip that has more than 10 programmings
   - a chip that's credited as a failure, and was fitted to a unit later than it was last written off
8. A settlement never hides a record of its unit or chip, or a kind of contradiction, that came after
   the version that it named.
9. No record that was accepted is ever lost or changed, even if it's set aside, and nor is any ruling.
10. Once an agreement has a record, even one that's set aside, a level's price never changes.
11. Starting the server never changes what anyone is charged or credited.
12. A chip is among a factory's lost credits, once, just when it's revived and the factory is charged for
    it. Reading that list changes no count, version or settlement.
13. If a factory's own records show why it lost a credit, other factories' logs don't change that chip's
    evidence for it.
14. A factory logs only in its own name, sees only its own counts, and never sees another's record. It
    can't make or read rulings.
15. Only the vendor changes the terms, sets records aside or restores them, so only the vendor's rulings
    can move points.
16. Nobody but the vendor sees another customer's data. No upload, ruling or correction changes another
    agreement's counts, flags or settlements.

## Other rules

### Charges
- Each agreement counts its own chips and serial numbers, so a chip that's programmed under two is
  charged under both. A chip that no log says was programmed isn't charged.
- The factory that programmed a chip first, by the logs' times, pays for its license, and one that
  upgrades it pays the difference. A tie goes to the factory whose name sorts first. So a late log or a
  ruling can move a charge to another factory, even beyond its allowance.
- Lowering a chip's level refunds nothing.
- A replacement chip uses a license too. A chip counts as one only if a replacement fitted it to the unit
  that it was first programmed for, and some chip that had come out of that unit by then, or came out for
  it, has a programming with that serial number. Otherwise it's a new unit. So is a chip that came out
  before any replacement put it in, such as a first chip that's put back. A late log can change which it is.
- No level may cost less than the one below, and there may be up to 64.
- Logs are accepted from a factory that's over its allowance. Its `remaining_points` are then negative.
- `may_build` doesn't count on credit that further building would free, and can't know of logs that
  haven't arrived. Its levels are alternatives, and don't add up.

### Credits
- Only a chip that was scrapped or replaced is credited, and a failed test isn't enough. The credit goes to
  those who paid for the chip, whoever wrote it off. A scrap writes off only the chip that it names. If that
  one had already been taken out, the fitted one earns no credit, and nothing is flagged.
- The percentage is of all that each factory has been charged, even before the percentage was set. Credit is
  rounded down to a whole point. Failures beyond the percentage are credited later, as the factory builds more.
- A credit is lost if the chip passes under any serial number, even after it has been put back. A scrap's
  credit is also lost if the serial number passes with any chip, so one pass takes the credit for all the
  units that were scrapped under a placeholder. A pass at the very time of the write-off is enough.
- A lost scrap credit comes back only if the vendor sets aside every pass that disproves the scrap, or every
  scrap that's disproved. Scrapping the unit again doesn't bring it back.
- The pages of a factory's lost credits, and their `next`, never show another factory's chips or how many
  there are. An empty page's `next` can name one of its own chips that has some other contradiction.
- Two factories that handle the same chip or unit can tell so from their own counts.

### Histories and contradictions
- A contradiction lasts for as long as the records have it, so a late log or a ruling can make one, or clear
  one even if it's settled. Apart from a lost credit, it changes nobody's points.
- A replacement with the same old and new chips as the unit's one just before it is a repeat, whatever
  its time, station or factory. It's kept, and counts among the factory's `records`, but doesn't flag
  the unit or change its chip or status. The first of them says when the chip was changed. For
  `fitted_after_write_off` it counts like any other record, so it can flag the chip that went in, or clear
  the one that came out.
- Where records have the same time, the history's order decides which is the evidence for
  `programmed_too_often` or `fitted_after_write_off`.
- A history's `version` changes just when a record that names its serial number or chip is added, set
  aside or restored, or its kinds of contradiction change. It never goes back to an earlier one.
- A scrapped chip's history also shows its unit's next pass with another chip, unless that pass or the
  scrap is set aside. That pass counts for `?factory=`. It doesn't name the chip, so it changes the
  chip's version only if it changes its kinds.

### Rulings
- A record that's set aside still counts toward `history_size` and the limits. If it's sent again, it's a
  repeat and stays set aside.
- A ruling keeps each thing once, spelled as a history would show it. The limit of 200 is on the list as
  it's sent, repeats included.
- If the first thing at fault in a ruling has several faults, it gets the first of their codes. A record that
  no upload could have had, for its level, time or factory, is `not_stored`.

### Records and names
- Records that are the same in every field, and from the same factory, are one record. Times are
  compared to the microsecond, in any time zone.
- The stations' clocks decide what's "later". A record that's dated over ten minutes ahead of the
  server is refused.
- Chip identifiers and serial numbers are up to 64 ASCII characters with no spaces, and must have a
  letter or a digit. Their case is ignored, and they're shown in capitals. Punctuation counts. Split at
  `/`, `\` and `;`, they can't have `.` or `..` as a part, since no address could ask for their
  histories.
- A station's name is any text of 1 to 64 bytes, and its case counts.
- Agreements and factories are named with up to 64 lower-case letters, digits and hyphens, and can't
  be removed. To shut a factory out, revoke its keys.

### Limits
- An upload that would pass the factory's quota gets 409, and none of it is kept. What other factories have
  logged doesn't count toward it.
- An upload or a ruling that needs over a second of work gets 422, and none of it is kept:
  - An upload that names hundreds of long histories has to be sent in smaller parts.
  - Setting a pass aside reads the history of each chip that may get its credit back, so one pass is too much
    if that's about 50,000 chips, or dozens with the longest histories. The vendor can then set those scraps
    aside in parts, then the pass, and restore the scraps.
  - From about 100,000 records of one serial number, which takes ten factories at their limit, a single
    record of it can be too much.
