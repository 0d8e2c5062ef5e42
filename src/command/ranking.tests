// The ranking's savings and verdicts, in plans without frontages.
import server/scenarios
import ../main { printed, run_on, with_tool }

test "a layout that's too fast is ranked, but not recommended" with scenarios {
  with_tool(() => {
    output = run_on("small-dock-zero-limit").stdout
    expect output.starts_with("Nothing is recommended: no layout")
    expect output.count("too fast at Berth") == 3
  })
}

test "a cell that a layout leaves dry counts in the average, and saves nothing" with scenarios {
  with_tool(() => { expect run_on("left-dry") == printed("left-dry") })
}

test "a loss that rounds to nothing has no sign" with scenarios {
  with_tool(() => { expect run_on("slight-loss") == printed("slight-loss") })
}
