import random
import ./model
import ./samples { sample_prices }

// What the ticket says a version follows: where each record that names the history stands, and its
// kinds of contradiction.
data Facts { stored: Set<Record>, aside: Set<Record>, kinds: List<Kind> }

fn facts_of(subject: Subject, id: Str, stored: [Record], aside: [Record]) -> Facts {
  rest = stored.filter(record => not aside.has(record))
  Facts {
    stored: Set.of(model.naming(subject, id, stored)),
    aside: Set.of(model.naming(subject, id, aside)),
    kinds: model.kinds_of(subject, id, rest),
  }
}

// There are few records, so that the same ones keep going out and coming back.
test "a version changes just when a history's records or kinds do, and is never used again" {
  set_time_limit(120s)
  var rng = random.new(1)
  for _ in 0..1_000 {
    log = List.filled_by(2 + rng.below(8), _ => model.draw_record(edit rng))
    var ledger = Ledger(), stored = List<Record>(), aside = List<Record>()
    var seen = Map<Text, List<(Facts, Text)>>()
    for ruling in 1..=20 {
      chosen = List.filled_by(1 + rng.below(2), _ => log[rng.below(log.size)])
      match rng.below(3) {
        0 => {
          _ = ledger.add("acme", sample_prices, chosen)
          for record in chosen { stored.push_unique(record) }
        }
        1 => {
          ledger.set_aside("acme", sample_prices, chosen, ruling)
          for record in chosen.filter(it => stored.has(it)) { aside.push_unique(record) }
        }
        else => {
          ledger.restore("acme", sample_prices, chosen)
          aside.retain(record => not chosen.has(record))
        }
      }

      for (subject, id) in model.histories() {
        facts = facts_of(subject, id, stored, aside)
        token = ledger.version("acme", subject, id, facts.kinds).token()
        edit earlier = seen.get_or_insert(id, [])
        if earlier.last() is some((last_facts, last_token)) and last_facts == facts {
          expect token == last_token
        } else {
          expect earlier.all(it => it.1 != token)
          earlier.push((facts, token))
        }
      }
    }
  }
}
