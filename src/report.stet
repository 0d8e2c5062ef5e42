// The study as text, for a terminal.
import unicode
import ./chart
import ./clearing { Clearing }
import ./contents
import ./frontage
import ./network
import ./outcome { Outcome }
import ./plan { Mooring, Plan }
import ./study { Study, Trial, needs_no_opening }
import ./tide

// What rounds to zero has no sign. `round_to` would drop it too, but rounds some ties another way.
fn hours(seconds: F64) -> Text {
  digits = (seconds / F64(tide.hour)).to_fixed(1)
  if digits == "-0.0" { "0.0 h" } else { "{digits} h" }
}

// Rounds up, so that a current over its limit never looks equal to it.
fn speed(peak: F64) -> Text { ((peak * 1000.0).ceil() / 1000.0).to_fixed(3) }

// Rounding errors stir still water by far less than this many m/s.
const stir = 1e-9

// Rounding up makes even that stir 0.001. A berth that a low tide could leave dry may hold no water
// to have a current, so there it shows as none, unless it's over the limit.
fn peak_at(plan: Plan, mooring: Mooring, peak: F64) -> Text {
  could_dry = network.bed(plan.basin.cells[mooring.cell]) > plan.tide.lowest_possible()
  speed(if could_dry and peak <= min(stir, mooring.limit) { 0.0 } else { peak })
}

// Rounds up, so that a miss never looks like no time at all.
fn hours_over(seconds: Size) -> Text {
  tenths = seconds.ceil_div(tide.hour / 10)
  "{tenths / 10}.{tenths % 10} h"
}

fn headline(study: Study) -> Text {
  if needs_no_opening(study.plan, study.promised, study.baseline) {
    return "Nothing is recommended: the dock already meets every target.\n"
  }

  if study.ranked.is_empty() { return "Nothing is recommended: the plan has no culverts.\n" }
  has_targets = not study.plan.frontages.is_empty()
  best = study.recommended else {
    aim = if has_targets { "meets every target" } else { "clears the dock sooner" }
    return "Nothing is recommended: no layout both {aim} and keeps the current limits.\n"
  }

  trial = study.ranked[best]
  reason: Text = if has_targets {
    "It's the cheapest safe layout that meets every target."
  } else if study.is_improved_by(trial) {
    "The average cell clears {hours(study.average_saving(trial))} sooner."
  } else {
    "It's promised, and nothing more is worth building."
  }

  "Recommended: {trial.name()}, at a cost of {trial.score.cost.with_commas()}. {reason}\n"
    + tides_tried(study.plan, trial.outcome)
}

fn tides_tried(plan: Plan, recommended: Outcome) -> Text {
  if plan.moorings.is_empty() { return "" }
  "Days of tides tried at the moorings: "
    + "{recommended.mooring_days} for this layout, {plan.model.days} for lower ranks.\n"
}

fn layouts_tried(study: Study) -> Text {
  name = study.promised else return ""
  "Only layouts with {name} were tried.\n"
}

fn verdict(study: Study, rank: Size, trial: Trial) -> Text {
  exceeded = study.exceeded_moorings(trial.outcome)
  if not exceeded.is_empty() { return "too fast at {exceeded.join(", ")}" }
  missed = frontage.missed(study.plan, trial.outcome.clearings)
  if not missed.is_empty() { return "misses {missed.join(", ")}" }
  if study.recommended == rank { return "recommended" }
  if study.plan.frontages.is_empty() and not study.is_improved_by(trial) { return "no improvement" }
  "within limits"
}

fn ranking_table(study: Study) -> Text {
  if study.ranked.is_empty() { return "" }
  has_targets = not study.plan.frontages.is_empty()
  var headings: List<Text> = ["Rank", "Layout", "Cost", "Sooner by", "Cost per hour"]
  var alignments: List<unicode.Align> = [:right, :left, :right, :right, :right]
  if has_targets {
    headings.push("Hours over")
    alignments.push(:right)
  }

  headings.push("Verdict")
  var rows: List<List<Text>> = [headings]
  for rank, trial in study.ranked {
    saving = study.average_saving(trial)
    price = F64(trial.score.cost) * F64(tide.hour) / saving
    var row: List<Text> = [
      "{rank + 1}",
      trial.name(),
      trial.score.cost.with_commas(),
      hours(saving),
      if study.is_improved_by(trial) { price.to_fixed(2).with_commas() } else { "-" },
    ]
    if has_targets { row.push(hours_over(trial.score.overrun)) }
    row.push(verdict(study, rank, trial))
    rows.push(row)
  }

  unicode.format_table(rows, alignments)
}

// Names every cell, with each unbroken run in a row on one line.
fn cut_off_list(plan: Plan, cells: [Size]) -> Text {
  if cells.is_empty() { return "Cut off from the sea: none\n" }
  var text = "Cut off from the sea: {cells.size.with_noun("cell", "cells")}\n"
  for run in row_runs(plan, cells) { text.add("  {run}\n") }
  text
}

fn row_runs(plan: Plan, cells: [Size]) -> List<Text> {
  var runs = List<Text>(), start = 0
  for index, cell in cells {
    last = plan.basin.place(cell)
    if cells.get(index + 1) == cell + 1 and last.column < plan.basin.columns { continue }
    first = plan.basin.place(cells[start])
    runs.push(
      if first == last {
        "{last}"
      } else {
        "row {last.row}, columns {first.column} to {last.column}"
      }
    )
    start = index + 1
  }

  runs
}

fn mooring_table(study: Study, outcome: Outcome) -> Text {
  if study.plan.moorings.is_empty() { return "" }
  exceeded = study.exceeded_moorings(outcome)
  var rows: List<List<Text>> = [["Mooring", "Peak m/s", "Limit"]]
  for index, mooring in study.plan.moorings {
    peak = peak_at(study.plan, mooring, outcome.peaks[index])
    var row: List<Text> = [mooring.name, peak, "{mooring.limit}"]
    if exceeded.has(mooring.name) { row.push("too fast") }
    rows.push(row)
  }

  unicode.format_table(rows, [:left, :right, :right])
}

fn clear_after(clearing: Clearing) -> Text {
  match clearing {
    :dry => "dry"
    :cut_off => "cut off"
    :stale => "not clear"
    :cleared(time) => hours(F64(time))
  }
}

fn frontage_table(plan: Plan, outcome: Outcome) -> Text {
  if plan.frontages.is_empty() { return "" }
  var rows: List<List<Text>> = [["Frontage", "Slowest cell", "Clear after", "Target"]]
  for each in plan.frontages {
    finding = frontage.judge(plan, each, outcome.clearings)
    place = if finding.slowest is some(cell) { "{plan.basin.place(cell)}" } else { "-" }
    var row: List<Text> = [each.name, place, clear_after(finding.clearing), "{each.target_h} h"]
    if not finding.is_met() { row.push("missed") }
    rows.push(row)
  }

  unicode.format_table(rows, [:left, :left, :right, :right])
}

fn corner_table(plan: Plan, outcome: Outcome) -> Text {
  corners = chart.slowest_corners(plan.basin, outcome.clearings, plan.horizon())
  if corners.is_empty() { return "" }
  var rows: List<List<Text>> = [["Slowest corners", "Clear after"]]
  for cell in corners {
    rows.push(["{plan.basin.place(cell)}", clear_after(outcome.clearings[cell])])
  }

  unicode.format_table(rows, [:left, :right])
}

fn volume_row(plan: Plan, label: Str, amounts: [Int]) -> List<Text> {
  var row: List<Text> = [label]
  for amount in amounts {
    row.push(contents.cubic_metres(amount, plan.cell_size).to_fixed(1).with_commas())
  }

  row
}

fn opening_table(plan: Plan, outcome: Outcome) -> Text {
  if outcome.openings.is_empty() { return "" }
  var rows: List<List<Text>> = [["Opening (m³)", "Water in", "Water out", "Dye in", "Dye out"]]
  for index, opening in outcome.openings {
    (water, dye) = (outcome.water.passages[index], outcome.dye.passages[index])
    label = if opening.is_to_sea { "{opening.label}" } else { "{opening.label} (within the dock)" }
    rows.push(volume_row(plan, label, [water.inward, water.outward, dye.inward, dye.outward]))
  }

  unicode.format_table(rows, [:left, :right, :right, :right, :right])
}

fn balance_table(plan: Plan, outcome: Outcome) -> Text {
  (water, dye) = (outcome.water, outcome.dye)
  rows: List<List<Text>> = [
    ["In the dock (m³)", "At release", "At the end", "Unaccounted"],
    volume_row(plan, "water", [water.start, water.end, water.unaccounted]),
    volume_row(plan, "dye", [dye.start, dye.end, dye.unaccounted]),
  ]

  unicode.format_table(rows, [:left, :right, :right, :right])
}

fn paragraphs(parts: [Text]) -> Text { parts.filter(part => not part.is_empty()).join("\n") }

fn layout_section(study: Study, name: Str, outcome: Outcome, band: Int) -> Text {
  paragraphs([
    "== With {name} ==\n",
    chart.draw(study.plan.basin, outcome.clearings, band),
    frontage_table(study.plan, outcome),
    corner_table(study.plan, outcome),
    cut_off_list(study.plan, outcome.cut_off),
    mooring_table(study, outcome),
    opening_table(study.plan, outcome),
    balance_table(study.plan, outcome),
  ])
}

// Details the dock with no new opening, and then the recommended layout, or else all of them.
pub fn text(study: Study, shows_all: Bool) -> Text {
  var shown: List<(Text, Outcome)> = [("no new opening", study.baseline)]
  for rank, trial in study.ranked {
    if shows_all or study.recommended == rank { shown.push((trial.name(), trial.outcome)) }
  }

  band = chart.band_hours(shown.map(((_, outcome)) => outcome.clearings))
  var parts: List<Text> = [
    headline(study) + layouts_tried(study),
    ranking_table(study),
    chart.legend(band, study.plan.model.days),
  ]
  for (name, outcome) in shown { parts.push(layout_section(study, name, outcome, band)) }
  paragraphs(parts)
}
