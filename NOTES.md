# Notes

## Open questions
SPEC.md is a brief, so these were decided without the owner.
- **Does a replacement chip use a license?** Here it does, and the chip that came out counts as a
  failure, to be credited within the agreed percentage. If replacements were free, a factory could
  report any number of new chips as replacements.
- **What is the percentage a percentage of?** Here it's of what each factory has been charged, so a
  factory with a bad yield can't use up another's credit.
- **Is a failed test a failure?** Not by itself, since the unit may yet be repaired. Only a chip
  that was scrapped or replaced is credited.
- **Can a lost scrap credit come back?** Here it can't, even if the unit is scrapped again.
  Otherwise one more line in a log would undo the loss.
- **What if a pass and a scrap have the same time?** Nobody can tell which came first, so the credit
  is lost and the auditor is shown both.
- **Do factories share an allowance?** Here each has its own. Two factories that are offline for
  days would otherwise both be told that they may build the same units.
- **Is a chip the same chip under another agreement?** Here it isn't. Each agreement counts its own
  chips and serial numbers, so a chip that's programmed under two is charged under both.

## Rules that must always hold
1. Reprogramming a chip never uses a second license, and raising its feature level costs only the
   difference, whichever factories do it.
2. A scrapped unit that later passes a test loses its scrap credit.
3. A factory is never credited more than the agreed percentage, or more than its failures cost.
4. Uploading the same logs in any order, or more than once, gives identical counts.
5. A factory is never told that it may build more than its allowance covers.
6. A serial number on two chips is shown to the auditor, unless a chip replacement explains it, and
   no record that was accepted is ever lost or changed.
7. A factory logs only in its own name and sees only its own counts. Nobody but the vendor sees
   another customer's data, or changes the terms.
