// The stored data, and the rules that every change to it has to pass.
part corrections

import error
import server/rules
import server/saved_state { Tx }
import server/store
import ./counts { Counts }
import ./history { Record }
import ./history_ids { HistoryId, Subject }
import ./ledger { Ledger }
import ./rulings { Ruling, RulingIndexes }
import ./terms { Allowance, Terms }

pub const vendor_role = 1

pub data Factory { allowance: Allowance }

pub type Holder = factory(Text) | auditor

// `hash` is the SHA-256 of the key's token, which isn't stored.
pub data AccessKey { agreement: Text, holder: Holder, hash: Text }
pub data KeyIndexes { hash: store.Index<Text>, agreement: store.Index<Text> }

pub KeyIndexes is store.Indexes<Text, AccessKey> {
  fn add_keys(edit self, _id: Text, key: AccessKey) {
    @hash.add_unique(key.hash)
    @agreement.add(key.agreement)
  }
}

pub type State {
  pub agreements: store.Table<Text, Terms> = store.Table(),
  pub factories: store.Table<(Text, Text), Factory> = store.Table(),  // by agreement and name
  pub keys: store.Table<Text, AccessKey, store.InMemory, KeyIndexes> = store.Table(),
  pub ledger: Ledger = Ledger(),
  // By agreement and id.
  pub rulings: store.Table<(Text, Int), Ruling, store.InMemory, RulingIndexes> = store.Table(),
  // The agreement that the last ruling was for. The rules keep a ruling's effects within it.
  pub ruled_agreement: Text = "",
  // How many corrections have been made, and the agreement that the last was for. The rules know a
  // correction by these.
  corrections: Int = 0,
  corrected_agreement: Text = "",
  // The `current_edition` that the stored counts and flags follow.
  edition: Int = 0,
}

pub State is store.Tables

pub fn State.require_agreement(self, agreement: Str) {
  if not @agreements.has(agreement) { fail error.not_found() }
}

pub fn State.require_factory(self, agreement: Str, factory: Str) {
  if not @factories.has((agreement, factory)) { fail error.not_found() }
}

// Fails with 404 if there's no such agreement.
pub fn State.terms(self, agreement: Str) -> Terms { error.found(@agreements.get(agreement)) }

pub const database = saved_state.Database<State>.new()

// What a share or an account is charged, and how much of that failed. One with no row has none.
fn points_in(counts: Counts?) -> (Size, Size) {
  (counts?.charged_points else 0, counts?.failed_points else 0)
}

fn is_in_settled_history(ledger: Ledger, agreement: Str, record: Record) -> Bool {
  ledger.settlements.has(HistoryId.of_unit(agreement, record.serial).key())
    or ledger.settlements.has(HistoryId.of_chip(agreement, record.chip).key())
    or (record.event is :replaced(removed)
      and ledger.settlements.has(HistoryId.of_chip(agreement, removed).key()))
}

pub State is saved_state.Stored {
  // A key may be revoked while a request that used it is still running.
  fn check_caller(self, user: saved_state.AppUser, _now: Moment) {
    if user.key_hash is not none and not @keys.has(user.id) {
      fail error.new(401, code: "key_revoked")
    }
  }

  fn rules(before: State, after: State, edit tx: Tx) {
    // A new table won't compile until it's listed here.
    State {
      agreements,
      factories,
      keys,
      ledger,
      rulings,
      corrections,
      corrected_agreement,
      ruled_agreement,
      edition: _,
    } = after

    only_vendor = tx.role == vendor_role
      or (agreements.all_changes(before.agreements, (_, _, _) => false)
        and factories.all_changes(before.factories, (_, _, _) => false)
        and keys.all_changes(before.keys, (_, _, _) => false))

    // This isn't proved, since a `Staff` route would also admit a higher role, if there were one.
    tx.guard_rule("only the vendor changes terms, allowances and keys", only_vendor)

    prices_are_kept = agreements.all_changes(before.agreements, (name, old_terms, new_terms) => {
      earlier = old_terms else return true
      new_terms is some(later) and (later.keeps_prices_of(earlier) or not ledger.has_records(name))
    })

    tx.guard_rule(
      "a level keeps its price once its agreement has a record",
      prices_are_kept,
      message: "A level's price can't change, though higher levels can be added.",
    )

    // Each rule's proof has to wade through those before it, so the hardest come first.
    is_correction = tx.user_id == "" and corrections != before.corrections
    points_are_kept = not is_correction
      or (ledger.shares.all_changes(
        before.ledger.shares,
        (_, was, now) => points_in(was?.counts) == points_in(now?.counts),
      )
        and ledger.accounts.all_changes(
          before.ledger.accounts,
          (_, was, now) => points_in(was?.counts) == points_in(now?.counts),
        ))
    kept_points_are_kept = tx.keeps_rule("a correction changes nobody's points", points_are_kept)
    proved require kept_points_are_kept

    charges_add_up = ledger.shares.totals_match(
      before.ledger.shares,
      key: share => share.account,
      amount: share => share.counts.charged_points,
      totals: ledger.accounts,
      totals_before: before.ledger.accounts,
      total: account => account.counts.charged_points,
    )
    kept_charges_add_up =
      tx.keeps_rule("a factory is charged the sum of what its chips cost", charges_add_up)
    proved require kept_charges_add_up

    failures_add_up = ledger.shares.totals_match(
      before.ledger.shares,
      key: share => share.account,
      amount: share => share.counts.failed_points,
      totals: ledger.accounts,
      totals_before: before.ledger.accounts,
      total: account => account.counts.failed_points,
    )
    kept_failures_add_up =
      tx.keeps_rule("a factory's failures are the sum of its failed chips", failures_add_up)
    proved require kept_failures_add_up

    // A record can only move, as it is, between the counted ones and those that are set aside.
    records_are_kept = ledger.records.all_changes(before.ledger.records, (key, was, now) => {
      was is none or (now is none and ledger.asides.get(key)?.record == was)
    })
      and ledger.asides.all_changes(before.ledger.asides, (key, was, now) => {
        if was is none {
          before.ledger.records.get(key) == now?.record and not ledger.records.has(key)
        } else {
          now is none and ledger.records.get(key) == was?.record
        }
      })

    kept_records_are_kept = tx.keeps_rule("a record is never changed or removed", records_are_kept)
    proved require kept_records_are_kept

    own_key = before.keys.get(tx.user_id)
    in_own_name = ledger.records.all_changes(before.ledger.records, (place, _, new) => {
      record = new else return true
      is_own =
        own_key is some(key) and key.agreement == place.0 and key.holder == :factory(record.factory)

      // One that's restored was logged earlier.
      is_own or (before.ledger.asides.has(place) and not ledger.asides.has(place))
    })

    kept_in_own_name = tx.keeps_rule("a factory logs only in its own name", in_own_name)
    proved require kept_in_own_name

    // A change's own agreement is that of its caller's key, or the one that a correction or a
    // ruling is for.
    is_ruling = rulings.size() != before.rulings.size()
    own: Text? = if is_correction {
      corrected_agreement
    } else if is_ruling {
      ruled_agreement
    } else {
      own_key?.agreement
    }

    // This rule is in two halves, since the proof of the whole is too long to be found.
    own_counts = ledger.shares.all_changes(before.ledger.shares, (key, _, _) => key.0 == own)
      and ledger.accounts.all_changes(before.ledger.accounts, (key, _, _) => key.0 == own)
    kept_own_counts =
      tx.keeps_rule("nobody changes another agreement's counts or flags", own_counts)
    proved require kept_own_counts

    own_flags = ledger.spares.all_changes(before.ledger.spares, (key, _, _) => key.0 == own)
      and ledger.flags.all_changes(before.ledger.flags, (key, _, _) => key.0 == own)
    kept_own_flags = tx.keeps_rule("nobody changes another agreement's counts or flags", own_flags)
    proved require kept_own_flags

    rulings_are_kept = rulings.all_old_rows(before.rulings, _ => false)
    kept_rulings_are_kept = tx.keeps_rule("a ruling is never changed or removed", rulings_are_kept)
    proved require kept_rulings_are_kept

    is_auditor = tx.role != vendor_role and own_key?.holder == :auditor
    may_rule = rulings.all_changes(before.rulings, (key, _, new) => {
      key.0 == ruled_agreement
        and new?.by == tx.user_id
        and (tx.role == vendor_role or (is_auditor and own_key?.agreement == key.0))
    })

    kept_may_rule =
      tx.keeps_rule("a ruling is for one agreement, in the name of someone who may rule", may_rule)
    proved require kept_may_rule

    vendor_sets_aside = ledger.asides.all_changes(before.ledger.asides, (_, _, _) => {
      is_ruling and tx.role == vendor_role
    })

    kept_vendor_sets_aside = tx.keeps_rule(
      "only the vendor's ruling sets a record aside or restores it",
      vendor_sets_aside,
    )
    proved require kept_vendor_sets_aside

    ruling_settles = ledger.settlements.all_changes(before.ledger.settlements, (_, _, now) => {
      now is none or is_ruling
    })

    kept_ruling_settles = tx.keeps_rule("only a ruling settles a history", ruling_settles)
    proved require kept_ruling_settles

    nothing_is_hidden = ledger.records.all_changes(before.ledger.records, (key, was, now) => {
      record = now else was else return true
      not is_in_settled_history(ledger, key.0, record)
    })

    kept_nothing_is_hidden =
      tx.keeps_rule("a record that comes or goes opens its histories", nothing_is_hidden)
    proved require kept_nothing_is_hidden

    own_histories = ledger.asides.all_changes(before.ledger.asides, (key, _, _) => key.0 == own)
      and ledger.revisions.all_changes(before.ledger.revisions, (key, _, _) => key.0 == own)
      and ledger.settlements.all_changes(before.ledger.settlements, (key, _, _) => key.0 == own)
    kept_own_histories =
      tx.keeps_rule("nobody changes another agreement's histories", own_histories)
    proved require kept_own_histories

    auditor_keeps_counts = is_correction
      or not is_auditor
      or (ledger.shares.all_changes(before.ledger.shares, (_, _, _) => false)
        and ledger.accounts.all_changes(before.ledger.accounts, (_, _, _) => false)
        and ledger.spares.all_changes(before.ledger.spares, (_, _, _) => false)
        and ledger.flags.all_changes(before.ledger.flags, (_, _, _) => false)
        and ledger.revisions.all_changes(before.ledger.revisions, (_, _, _) => false))
    kept_auditor_keeps_counts =
      tx.keeps_rule("an auditor changes no count or flag", auditor_keeps_counts)
    proved require kept_auditor_keeps_counts
  }
}
