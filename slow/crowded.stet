// Runs the built server on units that have had many chips, each with the longest history allowed.
// That's two million records. README.md says how to run it.
import exec
import ../test/driver { Counts, Lives, entry, expect_counts, longest_history, upload }

const chips = 200
const shared_units = 60

fn main() {
  server = driver.start()
  (vendor, factory) = driver.agree()
  for chip in 0..chips {
    upload(factory, List.filled_by(longest_history, i => {
      second = i * 7_919 % longest_history  // Shuffled times take the longest to sort.
      serial = if i < shared_units { "SHARED{i}" } else { "OWN{chip}" }
      entry(second, if i == shared_units { "programmed" } else { "scrapped" }, serial, "C{chip}")
    }))
  }

  // One pass takes away the credit of every chip.
  expect_counts(vendor, Counts { new_units: chips, reprogrammings: 0, failed_chips: chips })
  upload(factory, [entry(longest_history, "test_passed", "SHARED0", "ANOTHER")])
  expect_counts(vendor, Counts { new_units: chips, reprogrammings: 0, failed_chips: 0 })

  // Each of those chips and shared units is contradictory, and so is the chip that passed.
  var listed = 0, from = ""
  loop {
    page = vendor.get_json<Lives>("/agreements/acme/contradictions?from={from}")
    listed += page.histories.size
    from = page.next else break
  }

  if listed != chips + shared_units + 1 { panic("{listed} histories were listed") }

  if exec.stop(server, :term, 10s) is not :exited(0) { panic("the server didn't stop cleanly") }
}
