// Runs the built server on the largest upload and the longest histories that it allows, and kills
// it. It's started in an empty folder.
import exec
import ./driver { Counts, Life, Lives, entry, expect_counts, expect_refusal, upload }
import ./driver { largest_upload, longest, longest_history, start }

fn main() {
  var server = start()
  (vendor, factory) = driver.agree()

  // A station that's stuck on one chip's identifier.
  upload(factory, List.filled_by(longest_history, i => entry(i, "programmed", "S{i}", "-STUCK")))
  expect_refusal(factory, [entry(0, "programmed", "ONE-MORE", "-STUCK")], 409)
  expect_refusal(factory, List.filled(largest_upload + 1, entry(0, "scrapped", "U", "V")), 400)
  expect_counts(vendor, Counts {
    new_units: 1,
    reprogrammings: longest_history - 1,
    failed_chips: 0,
  })

  // The most rows that one record can change: a pass that disproves all of a serial number's
  // scraps.
  scrapped = longest_history - 1
  upload(factory, List.filled_by(scrapped, i => entry(0, "programmed", "T{i}", "C{i}")))
  upload(factory, List.filled_by(scrapped, i => entry(1, "scrapped", "SHARED", "C{i}")))
  with_failures = Counts {
    new_units: scrapped + 1,
    reprogrammings: longest_history - 1,
    failed_chips: scrapped,
  }

  expect_counts(vendor, with_failures)
  upload(factory, [entry(2, "test_passed", "SHARED", "C0")])

  _ = exec.stop(server, :kill, 0s)
  server = start()
  expect_counts(vendor, Counts { ..with_failures, failed_chips: 0 })
  unit = vendor.get_json<Life>("/agreements/acme/units/{longest("SHARED")}")
  listed = vendor.get_json<Lives>("/agreements/acme/contradictions?limit=200").histories
  if unit.history_size != longest_history
      or listed.size != 200
      or listed[0].history_size != longest_history {
    panic("a history is missing")
  }

  if exec.stop(server, :term, 10s) is not :exited(0) { panic("the server didn't stop cleanly") }
}
