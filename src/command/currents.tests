// The currents in culverts and at moorings.
import json
import server/scenarios
import ../main { printed, run_on, with_tool }

test "a high culvert misses a target that only an impossible flow would meet" with scenarios {
  with_tool(() => {
    expect run_on("high-and-low", "--together 1") == printed("high-and-low.together-1")
  })
}

test "a sluice isn't refused for a peak that it never has" with scenarios {
  with_tool(() => { expect run_on("sluice") == printed("sluice") })
}

test "a sluice's peak is the one that shorter steps give" with scenarios {
  with_tool(() => {
    // In the deeper dock, the limit of critical flow is too high to clip a false peak.
    output = run_on(each("sluice", "deep-sluice"), "--json").stdout
    layout = json.parse(output).at("layouts").item(0)
    peak = layout.at("flushing").at("moorings").item(0).at("peak_m_s").float()
    expect peak.is_near(5.69, 0.02 * 5.69)
  })
}

test "a layout that's too fast at a drying berth is refused" with scenarios {
  with_tool(() => { expect run_on("drying-slip") == printed("drying-slip") })
}
