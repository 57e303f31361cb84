// Runs the built server on the largest upload and ruling and the longest histories that it allows,
// and kills it. It's started in an empty folder.
import exec
import ./driver {
  Counts, Entry, History, HistoryList, Unit, entry, expect_counts, expect_refusal, upload,
}
import ./driver { count_listed, expect_lost_credits, largest_ruling, rule_on_records, settle_chips }
import ./driver { expect_kinds, largest_upload, longest, longest_history, replacement, start }

fn main() {
  var server = start()
  (vendor, factory) = driver.agree()

  // A station that's stuck on one chip's identifier.
  stuck = List.filled_by(longest_history, i => entry(i, "programmed", "S{i}", "-STUCK"))
  upload(factory, stuck)
  expect_refusal(factory, [entry(0, "programmed", "ONE-MORE", "-STUCK")], 409)
  expect_refusal(factory, List.filled(largest_upload + 1, entry(0, "scrapped", "U", "V")), 400)
  expect_counts(vendor, Counts {
    new_units: 1,
    reprogrammings: longest_history - 1,
    failed_chips: 0,
  })

  expect_kinds(vendor, "-STUCK", ["chip_with_two_serials", "programmed_too_often"])

  // The most rows that one record can change: a pass that disproves all of a serial number's
  // scraps.
  scrapped = longest_history - 1
  upload(factory, List.filled_by(scrapped, i => entry(0, "programmed", "T{i}", "C{i}")))
  upload(factory, List.filled_by(scrapped, i => entry(1, "scrapped", "SHARED", "C{i}")))
  with_failures = Counts {
    new_units: scrapped + 1,
    reprogrammings: longest_history - 1,
    failed_chips: scrapped,
  }

  expect_counts(vendor, with_failures)
  upload(factory, [entry(2, "test_passed", "SHARED", "C0")])

  _ = exec.stop(server, :kill, 0s)
  server = start()
  expect_counts(vendor, Counts { ..with_failures, failed_chips: 0 })
  expect_lost_credits(factory, scrapped)
  unit = vendor.get_json<History>("/agreements/acme/units/{longest("SHARED")}")
  listed = vendor.get_json<HistoryList>("/agreements/acme/contradictions?limit=200").histories
  if unit.history_size != longest_history
      or listed.size != 200
      or listed[0].history_size != longest_history {
    panic("a history is missing")
  }

  // The largest settlement, and then a ruling that gives all of those chips their credit back.
  settle_chips(vendor, List.filled_by(largest_ruling, i => "C{i}"))
  if count_listed(vendor, "settled") != largest_ruling { panic("some histories weren't settled") }
  rule_on_records(vendor, "set_aside", [entry(2, "test_passed", "SHARED", "C0")])
  expect_counts(vendor, with_failures)
  expect_lost_credits(factory, 0)
  rule_on_records(vendor, "restore", [entry(2, "test_passed", "SHARED", "C0")])
  if count_listed(vendor, "settled") != 0 { panic("some histories weren't opened") }

  // The longest history is all set aside, by the largest rulings. It's still at its limit.
  rule_on_records(vendor, "set_aside", stuck)
  expect_counts(vendor, Counts { new_units: scrapped, reprogrammings: 0, failed_chips: 0 })
  expect_refusal(factory, [entry(0, "programmed", "ONE-MORE", "-STUCK")], 409)
  rule_on_records(vendor, "restore", stuck)

  // The longest line of replacements, all at one instant, with only its last chip alive.
  steps = longest_history - 1
  upload(factory, List.filled_by(steps, i => replacement("LINE", "L{i + 1}", "L{i}")))
  upload(factory, [entry(1, "programmed", "LINE", "L0")])
  repaired = vendor.get_json<Unit>("/agreements/acme/units/{longest("LINE")}")
  if repaired.chip != longest("L0") or not repaired.contradictions.is_empty() {
    panic("the replacements weren't read in line")
  }

  // The most spares that one record can make into replacements: all took the place of one chip.
  spares = (longest_history - 1) / 2
  upload(factory, List.filled_by(spares, i => replacement("FORK", "FIRST", "F{i}")))
  upload(factory, List.filled_by(spares, i => entry(1, "programmed", "FORK", "F{i}")))
  built = with_failures.new_units + 1
  expect_counts(vendor, Counts { ..with_failures, new_units: built + spares, failed_chips: 0 })
  upload(factory, [entry(0, "programmed", "FORK", "FIRST")])
  expect_counts(vendor, Counts { ..with_failures, new_units: built + 1, failed_chips: 1 })

  // The longest history of two chips that keep taking each other's place.
  swaps = List.filled_by(longest_history, i => Entry {
    ..entry(i, "chip_replaced", "SWAPS", "X{i % 2}"),
    old_chip: longest("X{1 - i % 2}"),
  })

  upload(factory, swaps)
  expect_kinds(vendor, "X0", [])
  expect_kinds(vendor, "X1", ["fitted_after_write_off"])

  // The most passes that another factory can put between east's scraps and its own pass.
  west = driver.client_for(vendor, "west")
  upload(west, List.filled_by(longest_history, i => entry(1, "test_passed", "SHARED", "W{i}")))
  expect_lost_credits(factory, scrapped)

  if exec.stop(server, :term, 10s) is not :exited(0) { panic("the server didn't stop cleanly") }
}
