// What each rule in `State.rules` tests, in the same order. Nothing here shares the code that edits
// the tables, since that's what it checks.
//
// The functions are `inline`, since the proofs aren't found otherwise.
part of state

// One change, and what the rules need to know of who made it and why.
data Change {
  before: read State,
  after: read State,
  user_id: Text,
  by_vendor: Bool,
  callers_key: AccessKey?,
  is_correction: Bool,
  is_ruling: Bool,
}

inline fn Change.of(before: State, after: State, tx: Tx) -> Change {
  from before, after

  Change {
    before,
    after,
    user_id: tx.user_id,
    by_vendor: tx.role == vendor_role,
    callers_key: before.keys.get(tx.user_id),
    is_correction: tx.user_id == "" and after.corrections != before.corrections,
    is_ruling: after.rulings.size() != before.rulings.size(),
  }
}

// The one that a correction or a ruling is for, or else that of the caller's key.
inline fn Change.agreement(self) -> Text? {
  if @is_correction { return @after.corrected_agreement }
  if @is_ruling { @after.ruled_agreement } else { @callers_key?.agreement }
}

inline fn Change.by_auditor(self) -> Bool { not @by_vendor and @callers_key?.holder == :auditor }

// Terms

inline fn Change.may_set_terms(self) -> Bool {
  @by_vendor
    or (@after.agreements.all_changes(@before.agreements, (_, _, _) => false)
      and @after.factories.all_changes(@before.factories, (_, _, _) => false)
      and @after.keys.all_changes(@before.keys, (_, _, _) => false))
}

inline fn Change.keeps_prices(self) -> Bool {
  @after.agreements.all_changes(@before.agreements, (name, was, now) => {
    earlier = was else return true
    now is some(later) and (later.keeps_prices_of(earlier) or not @after.ledger.has_records(name))
  })
}

// Points

inline fn Change.corrects_no_points(self) -> Bool {
  if not @is_correction { return true }
  (before, after) = (@before.ledger, @after.ledger)
  after.shares.all_changes(before.shares, (_, was, now) => same_points(was?.counts, now?.counts))
    and after.accounts.all_changes(
      before.accounts,
      (_, was, now) => same_points(was?.counts, now?.counts),
    )
}

// A share or an account that has no row has no points.
inline fn same_points(was: Counts?, now: Counts?) -> Bool {
  (was?.charged_points else 0) == (now?.charged_points else 0)
    and (was?.failed_points else 0) == (now?.failed_points else 0)
}

inline fn Change.sums_charges(self) -> Bool {
  @totals_follow_shares(counts => counts.charged_points)
}

inline fn Change.sums_failures(self) -> Bool {
  @totals_follow_shares(counts => counts.failed_points)
}

// Whether each factory's total of these points has changed by just as much as its shares have.
inline fn Change.totals_follow_shares(self, points: readonly fn(Counts) -> Int) -> Bool {
  @after.ledger.shares.totals_match(
    @before.ledger.shares,
    key: share => share.account,
    amount: share => points(share.counts),
    totals: @after.ledger.accounts,
    totals_before: @before.ledger.accounts,
    total: account => points(account.counts),
  )
}

// Records

// A record can only move, as it is, between the counted ones and those that are set aside.
inline fn Change.keeps_records(self) -> Bool {
  (before, after) = (@before.ledger, @after.ledger)
  after.records.all_changes(before.records, (key, was, now) => {
    was is none or (now is none and after.asides.get(key)?.record == was)
  })
    and after.asides.all_changes(before.asides, (key, was, now) => {
      if was is none {
        before.records.get(key) == now?.record and not after.records.has(key)
      } else {
        now is none and after.records.get(key) == was?.record
      }
    })
}

inline fn Change.logs_in_own_name(self) -> Bool {
  (before, after) = (@before.ledger, @after.ledger)
  after.records.all_changes(before.records, (place, _, now) => {
    record = now else return true
    is_own = @callers_key is some(key)
      and key.agreement == place.0
      and key.holder == :factory(record.factory)

    // One that's restored was logged earlier.
    is_own or (before.asides.has(place) and not after.asides.has(place))
  })
}

// Other agreements

// Each table's key begins with its agreement.
inline fn Change.leaves_others_counts(self) -> Bool {
  (before, after, agreement) = (@before.ledger, @after.ledger, @agreement())
  after.shares.all_changes(before.shares, (key, _, _) => key.0 == agreement)
    and after.accounts.all_changes(before.accounts, (key, _, _) => key.0 == agreement)
    and after.spares.all_changes(before.spares, (key, _, _) => key.0 == agreement)
    and after.flags.all_changes(before.flags, (key, _, _) => key.0 == agreement)
}

inline fn Change.leaves_others_histories(self) -> Bool {
  (before, after, agreement) = (@before.ledger, @after.ledger, @agreement())
  after.asides.all_changes(before.asides, (key, _, _) => key.0 == agreement)
    and after.revisions.all_changes(before.revisions, (key, _, _) => key.0 == agreement)
    and after.settlements.all_changes(before.settlements, (key, _, _) => key.0 == agreement)
}

// Rulings

inline fn Change.keeps_rulings(self) -> Bool {
  @after.rulings.all_old_rows(@before.rulings, _ => false)
}

inline fn Change.may_rule(self) -> Bool {
  @after.rulings.all_changes(@before.rulings, (key, _, now) => {
    key.0 == @after.ruled_agreement
      and now?.by == @user_id
      and (@by_vendor or (@by_auditor() and @callers_key?.agreement == key.0))
  })
}

inline fn Change.may_set_aside(self) -> Bool {
  @after.ledger.asides.all_changes(@before.ledger.asides, (_, _, _) => @is_ruling and @by_vendor)
}

inline fn Change.may_change_counts(self) -> Bool {
  if @is_correction or not @by_auditor() { return true }
  (before, after) = (@before.ledger, @after.ledger)
  after.shares.all_changes(before.shares, (_, _, _) => false)
    and after.accounts.all_changes(before.accounts, (_, _, _) => false)
    and after.spares.all_changes(before.spares, (_, _, _) => false)
    and after.flags.all_changes(before.flags, (_, _, _) => false)
    and after.revisions.all_changes(before.revisions, (_, _, _) => false)
}

// Settlements

inline fn Change.may_settle(self) -> Bool {
  (before, after) = (@before.ledger, @after.ledger)
  after.settlements.all_changes(before.settlements, (_, _, now) => now is none or @is_ruling)
}

inline fn Change.hides_no_record(self) -> Bool {
  @after.ledger.records.all_changes(@before.ledger.records, (key, was, now) => {
    record = now else was else return true
    not is_in_settled_history(@after.ledger, key.0, record)
  })
}

// This doesn't use `for_histories_naming`, since that's part of what it checks.
inline fn is_in_settled_history(ledger: Ledger, agreement: Str, record: Record) -> Bool {
  ledger.settlements.has(HistoryId.of_unit(agreement, record.serial).key())
    or ledger.settlements.has(HistoryId.of_chip(agreement, record.chip).key())
    or (record.event is :replaced(removed)
      and ledger.settlements.has(HistoryId.of_chip(agreement, removed).key()))
}
