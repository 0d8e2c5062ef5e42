// How frontages are reported, and how their targets choose the recommendation.
import json
import server/scenarios { CommandResult }
import ../main { printed, run_on, with_tool }

test "a map is followed by each frontage's slowest cell" with scenarios {
  with_tool(() => { expect run_on("every-state") == printed("every-state") })
}

test "the JSON gives each frontage's state, with nulls for what it lacks" with scenarios {
  with_tool(() => {
    baseline = json.parse(run_on("every-state", "--json").stdout).at("baseline")
    expect baseline.at("hours_over").float() == 2.0
    expect baseline.at("frontages").items().map(each => each.json()) == [
      `{"name":"Quay","state":"cleared","slowest":{"row":1,"column":2},"clearing_h":`
        + baseline.at("clearing_h").item(0).item(1).json()
        + `,"target_h":24,"met":true}`,
      `{"name":"Bank","state":"dry","slowest":null,"clearing_h":null,"target_h":1,"met":true}`,
      `{"name":"Hollow","state":"stale","slowest":{"row":3,"column":3},"clearing_h":null,"target_h":47,"met":false}`,
      `{"name":"Back row","state":"cut_off","slowest":{"row":1,"column":4},"clearing_h":null,"target_h":47,"met":false}`,
    ]
  })
}

test "the cheapest layout that meets the target is recommended over the best value" with scenarios {
  with_tool(() => { expect run_on("east-flats") == printed("east-flats") })
}

test "a layout that meets the target needn't improve the average cell" with scenarios {
  with_tool(() => { expect run_on("north-flats") == printed("north-flats") })
}

test "a layout that meets the target but fails the long check is passed over" with scenarios {
  with_tool(() => {
    expect run_on("high-and-deep-lofts", "--together 1")
      == printed("high-and-deep-lofts.together-1")
  })
}

test "if every layout misses a target, they're ranked by hours over" with scenarios {
  with_tool(() => {
    expect run_on("east-flats-pond-houses", "--together 1")
      == printed("east-flats-pond-houses.together-1")
  })
}

test "nothing is recommended if the dock already meets every target" with scenarios {
  with_tool(() => {
    expect run_on("east-flats-50-h") == printed("east-flats-50-h")

    // That's said even if the plan has no culverts.
    expect run_on("locked-tide-quay").stdout
      .starts_with("Nothing is recommended: the dock already meets every target.\n\nEach")
  })
}

test "a frontage with no dock cell, or a target as long as the study, is bad input" with scenarios {
  with_tool(() => {
    expect run_on("terrace-on-island") == CommandResult {
      exit_code: 2,
      stderr: "dockflush: frontage \"Terrace\": its rectangle has no dock cell\n",
    }

    expect run_on("east-flats-2-days") == CommandResult {
      exit_code: 2,
      stderr: "dockflush: frontage \"East flats\": clear_within_h must be less than the study's 48 h\n",
    }
  })
}
