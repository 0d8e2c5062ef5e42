// Which cells the report lists as cut off from the sea.
import server/scenarios
import ../main { printed, run_on, with_tool }

test "a dock with no sea is all cut off" with scenarios {
  with_tool(() => {
    output = run_on("small-dock-no-sea").stdout
    expect output.starts_with("Nothing is recommended")
    expect output.contains("Cut off from the sea: 11 cells")
    expect output.count("no improvement") == 3
  })
}

// A locked tide's amplitudes add up to 1.8 m, but the two are locked in phase, and the sea never
// passes 1.2 m.
test "a bank that no tide really tops is cut off, and so is the pond behind it" with scenarios {
  with_tool(() => {
    expect run_on("locked-tide-bank") == printed("locked-tide-bank")
  })
}

test "a culvert whose floor no tide really reaches leaves its pond cut off" with scenarios {
  with_tool(() => {
    expect run_on("locked-tide-overflow", "--all") == printed("locked-tide-overflow.all")
  })
}

test "a pond that only another season's tides reach isn't cut off" with scenarios {
  with_tool(() => { expect run_on("seasonal-pond") == printed("seasonal-pond") })
}

test "an island dams a channel, and a culvert passes under it" with scenarios {
  with_tool(() => { expect run_on("island-dam") == printed("island-dam") })
}

test "a high mean level deepens the dock, but a corner still joins nothing" with scenarios {
  with_tool(() => {
    expect run_on("high-mean-level") == printed("high-mean-level")
  })
}
