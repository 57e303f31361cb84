// Runs the built server on units that have had many chips, each with the longest history allowed.
// That's two million records. README.md says how to run it.
import exec
import ../test/driver {
  Counts, count_listed, entry, expect_counts, expect_lost_credits, longest_history, rule_on_records,
  upload,
}

const chips = 200
const shared_units = 60

fn main() {
  server = driver.start()
  (vendor, factory) = driver.agree()
  for chip in 0..chips {
    upload(factory, List.filled_by(longest_history, i => {
      second = i * 7_919 % longest_history  // Shuffled times take the longest to sort.
      serial = if i < shared_units { "SHARED{i}" } else { "OWN{chip}" }
      entry(second, if i == shared_units { "programmed" } else { "scrapped" }, serial, "C{chip}")
    }))
  }

  // One pass takes away the credit of every chip.
  expect_counts(vendor, Counts { new_units: chips, reprogrammings: 0, failed_chips: chips })
  pass = entry(longest_history, "test_passed", "SHARED0", "ANOTHER")
  upload(factory, [pass])
  expect_counts(vendor, Counts { new_units: chips, reprogrammings: 0, failed_chips: 0 })
  expect_lost_credits(factory, chips)

  // Each of those chips and shared units is contradictory, and so is the chip that passed.
  listed = count_listed(vendor, "open")
  if listed != chips + shared_units + 1 { panic("{listed} histories were listed") }
  if count_listed(vendor, "all", "west") != 0 { panic("west has no records") }

  // Setting the pass aside would read all of their histories at once. NOTES.md has this way round.
  scraps = List.filled_by(chips, chip => entry(0, "scrapped", "SHARED0", "C{chip}"))
  for part in scraps.chunks(5) { rule_on_records(vendor, "set_aside", part) }
  rule_on_records(vendor, "set_aside", [pass])
  for part in scraps.chunks(5) { rule_on_records(vendor, "restore", part) }
  expect_counts(vendor, Counts { new_units: chips, reprogrammings: 0, failed_chips: chips })

  if exec.stop(server, :term, 10s) is not :exited(0) { panic("the server didn't stop cleanly") }
}
