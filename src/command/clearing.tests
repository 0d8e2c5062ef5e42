// When each cell clears.
import server/scenarios
import ../main { printed, run_on, with_tool }

test "a bank doesn't wait for a basin across the sea" with scenarios {
  with_tool(() => { expect run_on("slip-and-basin") == printed("slip-and-basin") })
}

test "a bank doesn't wait for a pond beyond dry ground" with scenarios {
  with_tool(() => { expect run_on("bank-and-pond") == printed("bank-and-pond") })
}

test "with no tide, mixing alone clears a cell" with scenarios {
  with_tool(() => { expect run_on("no-tide") == printed("no-tide") })
}
