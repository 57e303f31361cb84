import random
import ./draws { draw_record }
import ./model { Facts, facts_of }
import ./samples { sample_prices }
import ./walks { Step, Walk }

// There are few records, so that the same ones keep going out and coming back.
test "a history gets a new version, and opens, just when its records or kinds change" {
  set_time_limit(120s)
  var rng = random.new(1)
  for _ in 0..1_000 {
    log = List.filled_by(2 + rng.below(8), _ => draw_record(edit rng))
    var ledger = Ledger(), walk = Walk { agreement: "acme", prices: sample_prices }
    var seen = Map<Text, List<(Facts, Text)>>(), settled = Set<Text>()
    for _ in 0..20 {
      chosen = List.filled_by(1 + rng.below(2), _ => log[rng.below(log.size)])
      walk.step(edit ledger, Step.all[rng.below(3)], chosen)

      for (subject, marking) in model.histories() {
        id = HistoryId { agreement: "acme", subject, marking }
        facts = facts_of(subject, marking, walk.stored, walk.aside)
        version = ledger.current_version(id)
        token = version.token()
        edit earlier = seen.get_or_insert(marking, [])
        if earlier.last() is some((last_facts, last_token)) and last_facts == facts {
          expect token == last_token
        } else {
          expect earlier.all(it => it.1 != token)
          earlier.push((facts, token))
          _ = settled.swap_remove(marking)
        }

        if facts.kinds.is_empty() {
          expect ledger.state_of(id) is none
        } else {
          expect ledger.state_of(id) == if settled.has(marking) { :settled } else { :open }
          if rng.below(2) == 0 {
            ledger.settle(id, version)
            settled.add(marking)
          }
        }
      }

      expect ledger.settlements.size() == settled.size
    }
  }
}
