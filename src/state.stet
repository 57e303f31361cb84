// The stored data. state_rules.stet has the rules that every change to it has to pass.
part corrections, state_rules

import error
import server/rules
import server/saved_state { Tx }
import server/store
import ./counts { Counts }
import ./history { Record }
import ./history_ids { HistoryId, Subject }
import ./ledger { Ledger }
import ./rulings { Ruling, RulingIndexes }
import ./terms { Allowance, Terms }

pub const vendor_role = 1

pub data Factory { allowance: Allowance }

pub type Holder = factory(Text) | auditor

// `hash` is the SHA-256 of the key's token, which isn't stored.
pub data AccessKey { agreement: Text, holder: Holder, hash: Text }
pub data KeyIndexes { hash: store.Index<Text>, agreement: store.Index<Text> }

pub KeyIndexes is store.Indexes<Text, AccessKey> {
  fn add_keys(edit self, _id: Text, key: AccessKey) {
    @hash.add_unique(key.hash)
    @agreement.add(key.agreement)
  }
}

pub type State {
  pub agreements: store.Table<Text, Terms> = store.Table(),
  pub factories: store.Table<(Text, Text), Factory> = store.Table(),  // by agreement and name
  pub keys: store.Table<Text, AccessKey, store.InMemory, KeyIndexes> = store.Table(),
  pub ledger: Ledger = Ledger(),
  // By agreement and id.
  pub rulings: store.Table<(Text, Int), Ruling, store.InMemory, RulingIndexes> = store.Table(),
  // The agreement that the last ruling was for. The rules keep a ruling's effects within it.
  pub ruled_agreement: Text = "",
  // How many corrections have been made, and the agreement that the last was for. The rules know a
  // correction by these.
  corrections: Int = 0,
  corrected_agreement: Text = "",
  // The `current_edition` that the stored counts and flags follow.
  edition: Int = 0,
}

pub State is store.Tables

pub fn State.require_agreement(self, agreement: Str) {
  if not @agreements.has(agreement) { fail error.not_found() }
}

pub fn State.require_factory(self, agreement: Str, factory: Str) {
  if not @factories.has((agreement, factory)) { fail error.not_found() }
}

// Fails with 404 if there's no such agreement.
pub fn State.terms(self, agreement: Str) -> Terms { error.found(@agreements.get(agreement)) }

pub const database = saved_state.Database<State>.new()

pub State is saved_state.Stored {
  // A key may be revoked while a request that used it is still running.
  fn check_caller(self, user: saved_state.AppUser, _now: Moment) {
    if user.key_hash is not none and not @keys.has(user.id) {
      fail error.new(401, code: "key_revoked")
    }
  }

  // state_rules.stet says what each rule tests. A change that breaks several is refused in the name
  // of the first.
  //
  // `proved require kept` is what has `stet prove` show that no route breaks a rule. It has to be
  // repeated here after each one, and can't go in a helper. Each rule's proof also has to wade
  // through those above it, so the subjects with the hardest proofs come first.
  fn rules(before: State, after: State, edit tx: Tx) {
    // A new table won't compile until it's listed here, as a reminder to give it rules.
    State {
      agreements: _,
      factories: _,
      keys: _,
      ledger: _,
      rulings: _,
      ruled_agreement: _,
      corrections: _,
      corrected_agreement: _,
      edition: _,
    } = after

    change = Change.of(before, after, tx)

    // Terms. These two aren't proved. A `Staff` route would also admit a higher role, if there were
    // one, and it's the second rule that gives a new price its 409.
    tx.guard_rule("only the vendor changes terms, allowances and keys", change.may_set_terms())
    tx.guard_rule(
      "a level keeps its price once its agreement has a record",
      change.keeps_prices(),
      message: "A level's price can't change, though higher levels can be added.",
    )

    // Points
    var kept = tx.keeps_rule("a correction changes nobody's points", change.corrects_no_points())
    proved require kept
    kept =
      tx.keeps_rule("a factory is charged the sum of what its chips cost", change.sums_charges())
    proved require kept
    kept =
      tx.keeps_rule("a factory's failures are the sum of its failed chips", change.sums_failures())
    proved require kept

    // Records
    kept = tx.keeps_rule("a record is never changed or removed", change.keeps_records())
    proved require kept
    kept = tx.keeps_rule("a factory logs only in its own name", change.logs_in_own_name())
    proved require kept

    // Other agreements
    kept = tx.keeps_rule(
      "nobody changes another agreement's counts or flags",
      change.leaves_others_counts(),
    )
    proved require kept
    kept = tx.keeps_rule(
      "nobody changes another agreement's histories",
      change.leaves_others_histories(),
    )
    proved require kept

    // Rulings
    kept = tx.keeps_rule("a ruling is never changed or removed", change.keeps_rulings())
    proved require kept
    kept = tx.keeps_rule(
      "a ruling is for one agreement, in the name of someone who may rule",
      change.may_rule(),
    )
    proved require kept
    kept = tx.keeps_rule(
      "only the vendor's ruling sets a record aside or restores it",
      change.may_set_aside(),
    )
    proved require kept
    kept = tx.keeps_rule("an auditor changes no count or flag", change.may_change_counts())
    proved require kept

    // Settlements
    kept = tx.keeps_rule("only a ruling settles a history", change.may_settle())
    proved require kept
    kept =
      tx.keeps_rule("a record that comes or goes opens its histories", change.hides_no_record())
    proved require kept
  }
}
