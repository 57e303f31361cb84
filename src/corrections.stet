// Brings the counts and flags that an earlier release stored up to date, at the first start.
//
// An edition is one way of judging chips and units. Each changed this:
//   0. The releases from before editions were numbered.
//   1. A chip is a replacement only if a programmed one came out before it, so a first chip that's
//      put back is a new unit, and `Ledger.spares` is stored. A unit's replacements at one instant
//      are read in line, and repeats are left out. `passed_before_programming` is flagged.
//   2. `programmed_too_often` and `fitted_after_write_off` are flagged.
//
// No edition needs a step of its own, since every history is judged again from its records. That
// can't change points, so a release that has to would need more than a new edition.
part of state

// When a release changes what's flagged, or which chips are replacements, add 1 to this and a line
// to the list above.
const current_edition = 2

// This keeps each correction small enough to be saved as one change.
const records_per_correction = 10_000

// If it's interrupted, the next start does it all again.
pub fn correct_old_counts() {
  if database.state().edition == current_edition { return }
  agreements = database.state().agreements.all().keys()
  for agreement in agreements {
    // Chips come first, since a unit has to know its spares.
    for subject in [Subject.chip, :unit] {
      var done = ""
      loop { done = correct_next(agreement, subject, done) else break }
    }
  }

  database.change(rules.no_caller(), (state, tx) => {
    tx.allow_when_full()
    state.edition = current_edition
  })
}

fn correct_next(agreement: Str, subject: Subject, after: Str) -> Text? {
  database.change(rules.no_caller(), (state, tx) => {
    tx.allow_when_full()
    state.mark_correction(agreement)
    judge_again(edit state.ledger, agreement, subject, after, records_per_correction)
  })
}

// The rules know a correction by this, and keep it within this agreement.
fn State.mark_correction(edit self, agreement: Str) {
  @corrections += 1
  @corrected_agreement = agreement
}

// Judges the agreement's chips or units again, in order, starting after this one, until it has read
// `max_records`. Returns the last that it did, or none if there are no more.
fn judge_again(
  edit ledger: Ledger,
  agreement: Str,
  subject: Subject,
  after: Str,
  max_records: Int,
) -> Text? {
  var marking: Text = after, records_read = 0
  while records_read < max_records {
    marking = try next_marking(ledger, agreement, subject, marking)
    id = HistoryId { agreement, subject, marking }
    ledger.judge(id)
    reopen_if_changed(edit ledger, id)
    records_read += ledger.count_naming(id)
  }

  marking
}

// Skips a chip that has only ever been logged as coming out, which has no pass and no programming.
fn next_marking(ledger: Ledger, agreement: Str, subject: Subject, after: Str) -> Text? {
  match subject {
    :chip => {
      later = ledger.records.all().under(agreement).after((agreement, after))
      later.limit(1).values().first()?.chip
    }
    :unit => {
      later = ledger.records.all_by(it => it.serial).under(agreement).after((agreement, after))
      later.limit(1).values().first()?.serial
    }
  }
}

// A new edition may find other contradictions in the same records.
fn reopen_if_changed(edit ledger: Ledger, id: HistoryId) {
  settled = ledger.settlements.get(id.key()) else return
  if settled != ledger.current_version(id) { ledger.reopen(id) }
}
