// These tests run the real main on a simulated machine. They try the command line itself, and those
// in command/ use the same helpers to try one subject each.
import json
import server/scenarios { CommandResult, run_command }
import ./samples

pub fn with_tool(scene: fn()) { scenarios.run(main, autostart: false, scene) }

// Runs the command on test/plans/NAME.json.
pub fn run_on(name: Str, options: Str = "") -> CommandResult {
  scenarios.write_file("plan.json", samples.plan_file(name))
  run_command("plan.json {options}")
}

// A run that succeeds, and prints just test/reports/NAME.txt.
pub fn printed(name: Str) -> CommandResult {
  CommandResult { stdout: samples.report_file(name).utf8_lossy() }
}

test "the whole report on a small dock" with scenarios {
  with_tool(() => { expect run_on("small-dock") == printed("small-dock") })
}

test "the options choose which layouts are tried and detailed" with scenarios {
  with_tool(() => {
    expect run_on("small-dock").stdout.count("== With") == 2
    expect run_on("small-dock", "--all").stdout.count("== With") == 4
    expect run_on("small-dock", "--all --together 1").stdout.count("== With") == 3
  })
}

test "the whole JSON on a still pond" with scenarios {
  with_tool(() => {
    expect run_on("still-pond", "--json") == printed("still-pond.json")
  })
}

test "the JSON gives no time to a cut-off cell, and its volumes match the tidal prism"
    with scenarios {
  with_tool(() => {
    document = json.parse(run_on("small-dock", "--json").stdout)
    expect document.at("recommended").json() == `["Tunnel"]`
    expect document.at("layouts")
      .item(0)
      .at("flushing")
      .at("moorings")
      .item(0)
      .at("too_fast")
      .bool()

    baseline = document.at("baseline")
    expect baseline.at("cut_off").item(2).json() == `{"row":2,"column":7}`
    expect baseline.at("states").item(1).item(6).text() == "cut_off"
    expect baseline.at("clearing_h").item(1).item(6).json() == "null"

    // Eight floods each raise five cells of 400 m² by 2 m.
    flood = baseline.at("openings").item(0).at("water_m3").at("inward").float()
    expect flood.is_near(8.0 * 5.0 * 400.0 * 2.0, 5.0)
  })
}

test "bad input exits with 2, and prints no report" with scenarios {
  with_tool(() => {
    expect run_command("x")
      == CommandResult { exit_code: 2, stderr: "dockflush: \"x\": no such file or folder\n" }
    expect run_on("small-dock-uneven-rows") == CommandResult {
      exit_code: 2,
      stderr: "dockflush: basin: row 3 has 1 cell, but row 1 has 7\n",
    }

    expect run_on("small-dock", "--together 0").exit_code == 2
  })
}

test "a misspelled key is bad input" with scenarios {
  with_tool(() => {
    refused = run_on("misspelled-moorings")
    expect refused.exit_code == 2 and refused.stdout == "" and refused.stderr.contains("mooring")
  })
}

test "a culvert that ends on an island is bad input" with scenarios {
  with_tool(() => {
    expect run_on("culvert-to-island") == CommandResult {
      exit_code: 2,
      stderr: "dockflush: culvert \"Under\": row 1, column 3 is a wall or an island\n",
    }
  })
}
