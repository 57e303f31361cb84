// Tests which settlements outlast a correction. main.tests, stories.tests and replies.tests start
// the whole server on old data, which state.tests forges.
import random
import ./draws { draw_record, draw_rework }
import ./ledger { Version, forge_edition_1, known_to_edition_1 }
import ./model
import ./samples { logged, sample_prices }

test "a correction opens a settled history only if it finds other contradictions" {
  var ledger = Ledger()
  _ = ledger.add("acme", sample_prices, [
    logged(1, "S", "A", :passed),
    logged(1, "T", "A", :passed),
  ])
  id = HistoryId.of_chip("acme", "A")
  (version, is_same) = (ledger.current_version(id), each(true, false))
  earlier = Version { ..version, kinds: [:chip_with_two_serials] }
  ledger.settle(id, if is_same { version } else { earlier })
  _ = judge_again(edit ledger, "acme", :chip, "", 100)
  expect ledger.state_of(id) == if is_same { :settled } else { :open }
}

test "of the edition 1's settled histories, just those that gain a kind open, at a new version" {
  var rng = random.new(2), opened = 0, kept = 0
  for _ in 0..1_000 {
    log = Set.of(draw_rework(edit rng) + List.filled_by(6, _ => draw_record(edit rng))).keys()
    var ledger = Ledger(), tokens = Map<Text, Text>()
    _ = ledger.add("acme", sample_prices, log)
    forge_edition_1(edit ledger, "acme")
    for (key, subject) in ledger.flags.all().to_list() {
      id = HistoryId.of_flag(key, subject)
      version = ledger.version(id, known_to_edition_1(model.kinds_of(subject, id.marking, log)))
      tokens[id.marking] = version.token()
      ledger.settle(id, version)
    }

    for subject in [Subject.chip, :unit] {
      expect judge_again(edit ledger, "acme", subject, "", 1_000) is none
    }

    for (subject, marking) in model.histories() {
      id = HistoryId { agreement: "acme", subject, marking }
      (kinds, state) = (model.kinds_of(subject, marking, log), ledger.state_of(id))
      is_same = tokens.get(marking) == ledger.current_version(id).token()
      if kinds.is_empty() {
        expect state is none
      } else if kinds == known_to_edition_1(kinds) {
        expect state == :settled and is_same
        kept += 1
      } else {
        expect state == :open and not is_same
        if tokens.has(marking) { opened += 1 }
      }
    }
  }

  expect opened > 100 and kept > 100
}
