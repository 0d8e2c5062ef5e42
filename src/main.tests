// These tests run the real main on a simulated machine.
import json
import server/scenarios { CommandResult, run_command }
import ./samples

pub fn with_tool(scene: fn()) { scenarios.run(main, autostart: false, scene) }

// Runs the command on test/plans/NAME.json.
pub fn run_on(name: Str, options: Str = "") -> CommandResult {
  scenarios.write_file("plan.json", samples.plan_file(name))
  run_command("plan.json {options}")
}

// A run that succeeds, and prints just test/reports/NAME.txt.
pub fn printed(name: Str) -> CommandResult {
  CommandResult { stdout: samples.report_file(name).utf8_lossy() }
}

// Runs the command on a plan, with each of these parts of it replaced.
fn run_changed(original: [u8], options: Str, changes: [(Str, Str)] = []) -> CommandResult {
  var source = original.utf8_lossy()
  for (part, replacement) in changes { source = source.replace(part, replacement) }
  scenarios.write_file("plan.json", source)
  run_command("plan.json {options}")
}

fn run_with(options: Str, changes: [(Str, Str)] = []) -> CommandResult {
  run_changed(samples.plan_file("small-dock"), options, changes)
}

test "the whole report on a small dock" with scenarios {
  with_tool(() => { expect run_with("") == printed("small-dock") })
}

test "a layout that's too fast is ranked, but not recommended" with scenarios {
  with_tool(() => {
    output = run_with("", [(`"limit_m_s": 0.05`, `"limit_m_s": 0`)]).stdout
    expect output.starts_with("Nothing is recommended: no layout")
    expect output.count("too fast at Berth") == 3
  })
}

test "the options choose which layouts are tried and detailed" with scenarios {
  with_tool(() => {
    expect run_with("").stdout.count("== With") == 2
    expect run_with("--all").stdout.count("== With") == 4
    expect run_with("--all --together 1").stdout.count("== With") == 3
  })
}

test "the JSON gives no time to a cut-off cell, and its volumes match the tidal prism"
    with scenarios {
  with_tool(() => {
    document = json.parse(run_with("--json").stdout)
    expect document.at("recommended").json() == `["Tunnel"]`
    expect document.at("layouts")
      .item(0)
      .at("flushing")
      .at("moorings")
      .item(0)
      .at("too_fast")
      .bool()

    baseline = document.at("baseline")
    expect baseline.at("cut_off").item(2).json() == `{"row":2,"column":7}`
    expect baseline.at("states").item(1).item(6).text() == "cut_off"
    expect baseline.at("clearing_h").item(1).item(6).json() == "null"

    // Eight floods each raise five cells of 400 m² by 2 m.
    flood = baseline.at("openings").item(0).at("water_m3").at("inward").float()
    expect flood.is_near(8.0 * 5.0 * 400.0 * 2.0, 5.0)
  })
}

test "bad input exits with 2, and prints no report" with scenarios {
  with_tool(() => {
    expect run_command("x")
      == CommandResult { exit_code: 2, stderr: "dockflush: \"x\": no such file or folder\n" }
    expect run_with("", [("~ # # # # # #", "~")]) == CommandResult {
      exit_code: 2,
      stderr: "dockflush: basin: row 3 has 1 cell, but row 1 has 7\n",
    }

    expect run_with("--together 0").exit_code == 2
  })
}

const east_rectangle =
  `"East flats", "from": {"row": 3, "column": 5}, "to": {"row": 3, "column": 6}`

test "only layouts with the promised culvert are ranked, and the best is recommended"
    with scenarios {
  barges = `5, "mooring_days": 5}, "moorings": [{"name": "Barges", "at": {"row": 2, "column": 4}, "limit_m_s": 0.3}]`
  with_tool(() => {
    expect run_changed(samples.plan_file("inner-cut"), `--promised "East Cut"`, [
      (`"days": 5}`, `"days": ` + barges),
    ]) == printed("inner-cut-barges.promised-east")
    expect run_on("north-cut", `--promised "North Cut"`) == printed("north-cut.promised-north")
  })
}

test "the promised culvert counts towards --together" with scenarios {
  with_tool(() => {
    expect run_on("inner-cut", `--promised "Inner Cut" --together 1`)
      == printed("inner-cut.promised-inner.together-1")
    expect run_on("inner-cut", `--promised "East Cut" --together 3 --all`)
      == printed("inner-cut.promised-east.together-3.all")
  })
}

test "a promise that isn't exactly a culvert's name is bad input" with scenarios {
  with_tool(() => {
    for name in ["east cut", "East", "East Cut ", "Pond Cut + East Cut", ""] {
      expect run_changed(samples.plan_file("north-cut"), "--promised \"{name}\"") == CommandResult {
        exit_code: 2,
        stderr: "dockflush: --promised: the plan has no culvert named \"{name}\"\n",
      }
    }
  })
}

// With no new opening, these flats clear in 49.6 hours.
fn run_with_flats(options: Str, target_h: Int) -> CommandResult {
  flats = `"frontages": [{"name": ` + east_rectangle + `, "clear_within_h": ` + "{target_h}" + "}]"
  run_changed(samples.plan_file("inner-cut"), options, [(`"model"`, flats + `, "model"`)])
}

test "with a promise, it makes no difference that the dock already meets every target"
    with scenarios {
  with_tool(() => {
    expect run_with_flats(`--promised "Pond Cut"`, 50)
      == printed("inner-cut-flats-50-h.promised-pond")
    expect run_with_flats(`--promised "Pond Cut" --together 1`, 50).stdout
      .starts_with("Nothing is recommended: no layout both meets every target and keeps")
    expect run_with_flats(`--promised "Inner Cut"`, 50).stdout
      .starts_with("Recommended: Inner Cut, at a cost of 20,000. It's the cheapest safe layout")
  })
}

test "a promised culvert isn't recommended if it misses a target" with scenarios {
  with_tool(() => {
    expect run_with_flats(`--promised "Pond Cut"`, 40)
      == printed("inner-cut-flats-40-h.promised-pond")
  })
}

test "if no layout is worth building, the promised culvert is recommended alone" with scenarios {
  with_tool(() => {
    expect run_on("north-cut", `--promised "North Cut" --together 1`)
      == printed("north-cut.promised-north.together-1")

    output = run_on("north-cut", `--promised "North Cut" --together 1 --json`).stdout
    expect json.parse(output).at("recommended").json() == `["North Cut"]`
  })
}

// Only North Cut opens by the barges, and only the other two by the skiffs.
fn run_with_limits(barges: F64, skiffs: F64) -> CommandResult {
  moorings = `"moorings": [{"name": "Barges", "at": {"row": 1, "column": 3}, "limit_m_s": `
    + "{barges}"
    + `}, {"name": "Skiffs", "at": {"row": 3, "column": 6}, "limit_m_s": `
    + "{skiffs}"
    + `}], "model": {"mooring_days": 9, `
  run_changed(samples.plan_file("north-cut"), `--promised "North Cut"`, [(`"model": {`, moorings)])
}

test "the promised culvert alone is recommended over better layouts that are too fast"
    with scenarios {
  expected = """
    Recommended: North Cut, at a cost of 80,000. It's promised, and nothing more is worth building.
    Days of tides tried at the moorings: 9 for this layout, 5 for lower ranks.
    Only layouts with North Cut were tried.

    Rank  Layout                   Cost  Sooner by  Cost per hour  Verdict
       1  North Cut + Pond Cut  130,000      6.7 h      19,539.08  too fast at Skiffs
       2  North Cut + East Cut  380,000      1.8 h     212,686.57  too fast at Skiffs
       3  North Cut              80,000     -0.4 h              -  recommended
    """

  with_tool(() => {
    expect run_with_limits(9.0, 0.01).stdout.lines()[..8] == expected.lines()
  })
}

test "a promised culvert that's too fast for a mooring is never recommended" with scenarios {
  expected = """
    Nothing is recommended: no layout both clears the dock sooner and keeps the current limits.
    Only layouts with North Cut were tried.

    Rank  Layout                   Cost  Sooner by  Cost per hour  Verdict
       1  North Cut + Pond Cut  130,000      6.7 h      19,539.08  too fast at Barges
       2  North Cut + East Cut  380,000      1.8 h     212,686.57  too fast at Barges
       3  North Cut              80,000     -0.4 h              -  too fast at Barges
    """

  with_tool(() => {
    expect run_with_limits(0.001, 9.0).stdout.lines()[..7] == expected.lines()
  })
}

test "a high culvert misses a target that only an impossible flow would meet" with scenarios {
  with_tool(() => {
    expect run_on("high-and-low", "--together 1") == printed("high-and-low.together-1")
  })
}

test "a layout that's too fast at a drying berth is refused" with scenarios {
  with_tool(() => { expect run_on("drying-slip") == printed("drying-slip") })
}

test "a bank doesn't wait for a basin across the sea" with scenarios {
  with_tool(() => { expect run_on("slip-and-basin") == printed("slip-and-basin") })
}

test "a bank doesn't wait for a pond beyond dry ground" with scenarios {
  with_tool(() => { expect run_on("bank-and-pond") == printed("bank-and-pond") })
}

test "a sluice isn't refused for a peak that it never has" with scenarios {
  with_tool(() => { expect run_on("sluice") == printed("sluice") })
}

test "a sluice's peak is the one that shorter steps give" with scenarios {
  with_tool(() => {
    // In the deeper dock, the limit of critical flow is too high to clip a false peak.
    output = run_changed(samples.plan_file("sluice"), "--json", [
      ("2 2 2 2", each("2 2 2 2", "6 6 6 6")),
    ]).stdout
    layout = json.parse(output).at("layouts").item(0)
    peak = layout.at("flushing").at("moorings").item(0).at("peak_m_s").float()
    expect peak.is_near(5.69, 0.02 * 5.69)
  })
}

test "a loss that rounds to nothing has no sign" with scenarios {
  with_tool(() => { expect run_on("slight-loss") == printed("slight-loss") })
}

test "a cell that a layout leaves dry counts in the average, and saves nothing" with scenarios {
  with_tool(() => { expect run_on("left-dry") == printed("left-dry") })
}

test "a promised culvert that's too fast as its pond first drains is refused" with scenarios {
  with_tool(() => {
    expect run_on("fast-promise", "--promised Cut") == printed("fast-promise.promised-cut")
  })
}
