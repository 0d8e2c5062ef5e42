// Which layouts get the long check, and what it changes in the report.
import json
import server/scenarios { CommandResult }
import ../main { printed, run_on, with_tool }

test "a layout that's too fast on one of the year's other tides isn't recommended" with scenarios {
  with_tool(() => {
    expect run_on("high-cut", "--all") == printed("high-cut.all")
  })
}

test "a layout that fails the long check keeps its rank, and the next is recommended"
    with scenarios {
  with_tool(() => {
    expect run_on("high-and-deep", "--together 1") == printed("high-and-deep.together-1")
  })
}

test "the long check is never shorter than the study" with scenarios {
  with_tool(() => {
    expect run_on("high-cut-1-day-check") == printed("high-cut-1-day-check")
  })
}

test "a long check of no days is bad input" with scenarios {
  with_tool(() => {
    refused = run_on("high-cut-0-day-check")
    expect refused.exit_code == 2
      and refused.stdout == ""
      and refused.stderr.contains("mooring_days")
  })
}

// Each layout's `mooring_days` in the JSON, best value first.
fn days_tried(run: CommandResult) -> List<Int> {
  json.parse(run.stdout).at("layouts").items().map(layout => layout.at("mooring_days").int())
}

test "the JSON says which layouts had the long check, whether they passed or not" with scenarios {
  with_tool(() => {
    expect days_tried(run_on("high-and-deep", "--json --together 1")) == [365, 365]

    // The first is too fast in the study itself, and the last is below the recommended one.
    expect days_tried(run_on("small-dock", "--json")) == [3, 365, 3]
  })
}

test "a plan without moorings has no long check" with scenarios {
  with_tool(() => {
    lines = run_on("small-dock-no-moorings").stdout.lines().map(line => "{line}")
    expect lines[0].starts_with("Recommended: Pipe,") and lines[1] == ""
    expect days_tried(run_on("small-dock-no-moorings", "--json")) == [3, 3, 3]
  })
}
