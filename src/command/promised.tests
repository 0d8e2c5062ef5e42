// The option --promised.
import json
import server/scenarios { CommandResult }
import ../main { printed, run_on, with_tool }

test "only layouts with the promised culvert are ranked, and the best is recommended"
    with scenarios {
  with_tool(() => {
    expect run_on("inner-cut-barges", `--promised "East Cut"`)
      == printed("inner-cut-barges.promised-east")
    expect run_on("north-cut", `--promised "North Cut"`) == printed("north-cut.promised-north")
  })
}

test "the promised culvert counts towards --together" with scenarios {
  with_tool(() => {
    expect run_on("inner-cut", `--promised "Inner Cut" --together 1`)
      == printed("inner-cut.promised-inner.together-1")
    expect run_on("inner-cut", `--promised "East Cut" --together 3 --all`)
      == printed("inner-cut.promised-east.together-3.all")
  })
}

test "a promise that isn't exactly a culvert's name is bad input" with scenarios {
  with_tool(() => {
    for name in ["east cut", "East", "East Cut ", "Pond Cut + East Cut", ""] {
      expect run_on("north-cut", "--promised \"{name}\"") == CommandResult {
        exit_code: 2,
        stderr: "dockflush: --promised: the plan has no culvert named \"{name}\"\n",
      }
    }
  })
}

test "if the promise is repeated, the last one counts" with scenarios {
  with_tool(() => {
    expect run_on("twin-cuts", "--promised First --promised Second --together 1")
      == printed("twin-cuts.promised-first.promised-second.together-1")
  })
}

// With no new opening, these flats clear in 49.6 hours.
test "with a promise, it makes no difference that the dock already meets every target"
    with scenarios {
  with_tool(() => {
    expect run_on("inner-cut-flats-50-h", `--promised "Pond Cut"`)
      == printed("inner-cut-flats-50-h.promised-pond")
    expect run_on("inner-cut-flats-50-h", `--promised "Pond Cut" --together 1`).stdout
      .starts_with("Nothing is recommended: no layout both meets every target and keeps")
    expect run_on("inner-cut-flats-50-h", `--promised "Inner Cut"`).stdout
      .starts_with("Recommended: Inner Cut, at a cost of 20,000. It's the cheapest safe layout")
  })
}

test "a promised culvert isn't recommended if it misses a target" with scenarios {
  with_tool(() => {
    expect run_on("inner-cut-flats-40-h", `--promised "Pond Cut"`)
      == printed("inner-cut-flats-40-h.promised-pond")
  })
}

test "if no layout is worth building, the promised culvert is recommended alone" with scenarios {
  with_tool(() => {
    expect run_on("north-cut", `--promised "North Cut" --together 1`)
      == printed("north-cut.promised-north.together-1")

    output = run_on("north-cut", `--promised "North Cut" --together 1 --json`).stdout
    expect json.parse(output).at("recommended").json() == `["North Cut"]`
  })
}

// Only North Cut opens by the barges, and only the other two by the skiffs. Each of the next two
// plans is named for the mooring whose limit is tight.
test "the promised culvert alone is recommended over better layouts that are too fast"
    with scenarios {
  with_tool(() => {
    expect run_on("north-cut-skiffs", `--promised "North Cut"`)
      == printed("north-cut-skiffs.promised-north")
  })
}

test "a promised culvert that's too fast for a mooring is never recommended" with scenarios {
  with_tool(() => {
    expect run_on("north-cut-barges", `--promised "North Cut"`)
      == printed("north-cut-barges.promised-north")
  })
}

test "a promised culvert that's too fast as its pond first drains is refused" with scenarios {
  with_tool(() => {
    expect run_on("fast-promise", "--promised Cut") == printed("fast-promise.promised-cut")
  })
}
