// These tests run the real main on a simulated machine.
import json
import server/scenarios { CommandResult, run_command }
import ./samples

pub fn with_tool(scene: fn()) { scenarios.run(main, autostart: false, scene) }

// Runs the command on test/plans/NAME.json.
pub fn run_on(name: Str, options: Str = "") -> CommandResult {
  scenarios.write_file("plan.json", samples.plan_file(name))
  run_command("plan.json {options}")
}

// A run that succeeds, and prints just test/reports/NAME.txt.
pub fn printed(name: Str) -> CommandResult {
  CommandResult { stdout: samples.report_file(name).utf8_lossy() }
}

// Runs the command on a plan, with each of these parts of it replaced.
fn run_changed(original: [u8], options: Str, changes: [(Str, Str)] = []) -> CommandResult {
  var source = original.utf8_lossy()
  for (part, replacement) in changes { source = source.replace(part, replacement) }
  scenarios.write_file("plan.json", source)
  run_command("plan.json {options}")
}

fn run_with(options: Str, changes: [(Str, Str)] = []) -> CommandResult {
  run_changed(samples.plan_file("small-dock"), options, changes)
}

test "the whole report on a small dock" with scenarios {
  with_tool(() => { expect run_with("") == printed("small-dock") })
}

test "a layout that's too fast is ranked, but not recommended" with scenarios {
  with_tool(() => {
    output = run_with("", [(`"limit_m_s": 0.05`, `"limit_m_s": 0`)]).stdout
    expect output.starts_with("Nothing is recommended: no layout")
    expect output.count("too fast at Berth") == 3
  })
}

test "the options choose which layouts are tried and detailed" with scenarios {
  with_tool(() => {
    expect run_with("").stdout.count("== With") == 2
    expect run_with("--all").stdout.count("== With") == 4
    expect run_with("--all --together 1").stdout.count("== With") == 3
  })
}

test "the JSON gives no time to a cut-off cell, and its volumes match the tidal prism"
    with scenarios {
  with_tool(() => {
    document = json.parse(run_with("--json").stdout)
    expect document.at("recommended").json() == `["Tunnel"]`
    expect document.at("layouts")
      .item(0)
      .at("flushing")
      .at("moorings")
      .item(0)
      .at("too_fast")
      .bool()

    baseline = document.at("baseline")
    expect baseline.at("cut_off").item(2).json() == `{"row":2,"column":7}`
    expect baseline.at("states").item(1).item(6).text() == "cut_off"
    expect baseline.at("clearing_h").item(1).item(6).json() == "null"

    // Eight floods each raise five cells of 400 m² by 2 m.
    flood = baseline.at("openings").item(0).at("water_m3").at("inward").float()
    expect flood.is_near(8.0 * 5.0 * 400.0 * 2.0, 5.0)
  })
}

test "bad input exits with 2, and prints no report" with scenarios {
  with_tool(() => {
    expect run_command("x")
      == CommandResult { exit_code: 2, stderr: "dockflush: \"x\": no such file or folder\n" }
    expect run_with("", [("~ # # # # # #", "~")]) == CommandResult {
      exit_code: 2,
      stderr: "dockflush: basin: row 3 has 1 cell, but row 1 has 7\n",
    }

    expect run_with("--together 0").exit_code == 2
  })
}

test "a high culvert misses a target that only an impossible flow would meet" with scenarios {
  with_tool(() => {
    expect run_on("high-and-low", "--together 1") == printed("high-and-low.together-1")
  })
}

test "a layout that's too fast at a drying berth is refused" with scenarios {
  with_tool(() => { expect run_on("drying-slip") == printed("drying-slip") })
}

test "a bank doesn't wait for a basin across the sea" with scenarios {
  with_tool(() => { expect run_on("slip-and-basin") == printed("slip-and-basin") })
}

test "a bank doesn't wait for a pond beyond dry ground" with scenarios {
  with_tool(() => { expect run_on("bank-and-pond") == printed("bank-and-pond") })
}

test "a sluice isn't refused for a peak that it never has" with scenarios {
  with_tool(() => { expect run_on("sluice") == printed("sluice") })
}

test "a sluice's peak is the one that shorter steps give" with scenarios {
  with_tool(() => {
    // In the deeper dock, the limit of critical flow is too high to clip a false peak.
    output = run_changed(samples.plan_file("sluice"), "--json", [
      ("2 2 2 2", each("2 2 2 2", "6 6 6 6")),
    ]).stdout
    layout = json.parse(output).at("layouts").item(0)
    peak = layout.at("flushing").at("moorings").item(0).at("peak_m_s").float()
    expect peak.is_near(5.69, 0.02 * 5.69)
  })
}

test "a loss that rounds to nothing has no sign" with scenarios {
  with_tool(() => { expect run_on("slight-loss") == printed("slight-loss") })
}

test "a cell that a layout leaves dry counts in the average, and saves nothing" with scenarios {
  with_tool(() => { expect run_on("left-dry") == printed("left-dry") })
}
