import ./samples

// The sample's cells are 10 m square, and its books are in nanometres of depth.
fn is_volume(cubic: F64, amount: Int) -> Bool { cubic.is_near(F64(amount) * 1e-7, 1e-6) }

fn has_passage(shown: Volumes, passage: Passage) -> Bool {
  is_volume(shown.inward, passage.inward) and is_volume(shown.outward, passage.outward)
}

fn has_account(shown: Balance, account: Account) -> Bool {
  is_volume(shown.start, account.start)
    and is_volume(shown.end, account.end)
    and shown.unaccounted == 0.0
}

fn check(shown: Flushing, outcome: Outcome) {
  expect has_account(shown.water_m3, outcome.water) and has_account(shown.dye_m3, outcome.dye)
  expect shown.hours_over == 0.0 and shown.frontages.is_empty()
  expect shown.openings.size == outcome.openings.size
  for i, opening in shown.openings {
    expect opening.name == "{outcome.openings[i].label}"
      and opening.to_sea == (opening.name != "Inner")
    expect has_passage(opening.water_m3, outcome.water.passages[i])
    expect has_passage(opening.dye_m3, outcome.dye.passages[i])
  }

  expect shown.moorings.map(each => (each.name, each.peak_m_s, each.limit_m_s, each.too_fast)) == [
    ("Barge", outcome.peaks[0], 0.3, outcome.peaks[0] > 0.3),
    ("Skiff", outcome.peaks[1], 0.003, outcome.peaks[1] > 0.003),
  ]

  expect shown.cut_off.map(place => (place.row - 1) * 6 + place.column - 1)
    == outcome.cut_off.map(cell => Int(cell))
  for cell, clearing in outcome.clearings {
    time = shown.clearing_h[cell / 6][cell % 6]
    if clearing is :cleared(seconds) {
      expect time is some(hours_shown) and hours_shown.is_near(F64(seconds) / 3600.0, 0.0051)
    } else {
      expect time is none
    }
  }
}

test "the JSON has each layout's own figures" {
  found = samples.varied_study()
  document = json.decode<Document>(text(found))
  expect document.baseline.states == [
    [:sea, :cleared, :cleared, :stale, :wall, :cut_off],
    [:sea, :dry, :wall, :stale, :wall, :island],
  ]

  expect document.layouts
      .map(layout => (layout.culverts.join("+"), layout.cost, layout.flushing.moorings[1].too_fast))
      .sorted()
    == [("Inner", 400, false), ("Outer", 70, true), ("Outer+Inner", 470, true)]

  check(document.baseline, found.baseline)
  for rank, layout in document.layouts {
    trial = found.ranked[rank]
    expect layout.culverts.join(" + ") == trial.name()

    // Five cells hold water.
    expect layout.sooner_by_h.is_near(F64(trial.score.saving) / 5.0 / 3600.0, 1e-9)
    check(layout.flushing, trial.outcome)
  }
}

test "each layout has its own frontages, and hours over that aren't rounded" {
  found = Study(plan.parse(samples.plan_file("east-flats")), 1)
  layouts = json.decode<Document>(text(found)).layouts
  expect layouts.map(layout => layout.flushing.frontages[0].met) == [true, false]
  expect layouts.map(layout => layout.flushing.hours_over) == [0.0, 9.05]  // The table shows 9.1.

  var late = copy found.baseline
  late.clearings[17] = :cleared(48 * 3600 + 1)
  expect flushing(found, late).hours_over == 1.0 / 3600.0
}
