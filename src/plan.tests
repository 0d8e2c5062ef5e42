const culvert_entry = `{"name":"Cut","cost":5,"from":{"row":2,"column":1},"to":{"row":2,"column":3},"width_m":2,"height_m":1}`

const mooring_entry = `{"name":"Berth","at":{"row":1,"column":2},"limit_m_s":0.3}`

const frontage_entry =
  `{"name":"Flats","to":{"column":1,"row":1},"from":{"column":3,"row":2},"clear_within_h":48}`

fn sample() -> Text {
  `{"cell_size_m":10,"basin":["~ 4 4 4","~ # 4 4"],`
    + `"tide":{"constituents":[{"amplitude_m":1,"period_h":12}]},`
    + `"islands":[{"name":"Eyot","from":{"row":1,"column":4},"to":{"row":2,"column":4}}],`
    + `"culverts":[`
    + culvert_entry
    + `],"moorings":[`
    + mooring_entry
    + `],"frontages":[`
    + frontage_entry
    + `]}`
}

test "a plan is read, with its islands filled in" {
  plan = parse(sample())
  expect plan.basin.cells[3] == :island and plan.basin.cells[7] == :island
  expect plan.moorings == [Mooring { name: "Berth", cell: 1, limit: 0.3 }]
  culvert = Culvert { from: 4, to: 6, width: 2.0, height: 1.0, length: none, floor_depth: none }
  expect plan.candidates == [Candidate { name: "Cut", cost: 5, culvert }]
  (from, to) = (Place { row: 2, column: 3 }, Place { row: 1, column: 1 })
  expect plan.frontages == [Frontage { name: "Flats", from, to, target_h: 48 }]
  expect plan.model == Model {}
}

// Why the sample is refused once one part of it is replaced.
fn refusal(part: Str, replacement: Str) -> Text {
  _ = parse(sample().replace(part, replacement)) catch e { return e.reason }
  "accepted"
}

test "a culvert has to join the dock to other water" {
  end = `"row":2,"column":3`
  expect refusal(end, `"row":3,"column":3`) == `culvert "Cut": row 3, column 3 is off the grid`
  expect refusal(end, `"row":2,"column":2`).ends_with("column 2 is a wall or an island")
  expect refusal(end, `"row":2,"column":4`).ends_with("column 4 is a wall or an island")
  expect refusal(end, `"row":2,"column":1`).ends_with("both ends are in the same cell")
  expect refusal(end, `"row":1,"column":1`).ends_with("both ends are in the sea")
}

test "a mooring has to be in the dock" {
  column = each(1, 4)
  expect refusal(`"row":1,"column":2`, `"row":1,"column":` + "{column}")
    == "mooring \"Berth\": row 1, column {column} isn't in the dock"
}

test "names aren't repeated" {
  expect refusal(culvert_entry, "{culvert_entry},{culvert_entry}") == `two culverts are named "Cut"`
  expect refusal(mooring_entry, "{mooring_entry},{mooring_entry}")
    == `two moorings are named "Berth"`
  expect refusal(frontage_entry, "{frontage_entry},{frontage_entry}")
    == `two frontages are named "Flats"`
}

test "an island that's drawn in the sea is land too" {
  eyot = `"from":{"row":1,"column":4},"to":{"row":2,"column":4}`
  offshore = `"from":{"row":1,"column":1},"to":{"row":2,"column":1}`
  expect refusal(eyot, offshore) == `culvert "Cut": row 2, column 1 is a wall or an island`
}

test "islands can't take up the whole dock" {
  expect refusal(`"row":1,"column":4`, `"row":1,"column":1`) == "basin: there's no dock to flush"
}

test "a bad value or a misspelled key is named" {
  expect refusal(`"cost":5`, `"cost":0`).contains("culverts[0].cost")
  expect refusal(`"Cut"`, `"\u001b[2J"`).contains("culverts[0].name")
  expect refusal(`0.3`, each(`-1`, `"NaN"`, `1e999`)).contains("moorings[0].limit_m_s")
  expect refusal(`"period_h":12`, `"period_h":0`).contains("period_h")
  expect refusal(`"moorings"`, `"mooring"`).contains("mooring")
}

test "mooring_days is a whole number from 1 to 36500, and 365 by default" {
  expect parse(sample()).model.mooring_days == 365

  (days, is_valid) = each(
    ("1", true),
    ("36500", true),
    ("0", false),
    ("-1", false),
    ("36501", false),
    ("1.5", false),
    (`"30"`, false),
    ("null", false),
  )

  answer = refusal(`"islands"`, `"model":{"mooring_days":` + days + `},"islands"`)
  expect if is_valid { answer == "accepted" } else { answer.contains("model.mooring_days") }
}

test "a frontage has to be on the grid, and have a dock cell once the islands are in" {
  (to, from) = (`{"column":1,"row":1}`, `{"column":3,"row":2}`)
  expect refusal(each(to, from), `{"column":5,"row":2}`)
    == `frontage "Flats": row 2, column 5 is off the grid`

  // These are the sea, a wall and the island.
  corner = each(to, `{"column":2,"row":2}`, `{"column":4,"row":1}`)
  expect refusal(to + `,"from":` + from, corner + `,"from":` + corner)
    == `frontage "Flats": its rectangle has no dock cell`
}

test "frontages may overlap" {
  other = frontage_entry.replace("Flats", "Lofts")
  expect refusal(frontage_entry, "{frontage_entry},{other}") == "accepted"
}

test "a target is a whole number of hours, from 1 to under the study's length" {
  (target, is_valid) = each(
    ("1", true),
    ("359", true),
    ("360", false),
    ("0", false),
    ("-1", false),
    ("47.5", false),
    ("9223372036854775807", false),
    ("1e30", false),
    (`"48"`, false),
    ("null", false),
  )

  answer = refusal(":48", ":{target}")
  expect if is_valid { answer == "accepted" } else { answer.contains("clear_within_h") }
  expect refusal(`"islands"`, `"model":{"days":2},"islands"`)
    == `frontage "Flats": clear_within_h must be less than the study's 48 h`
}

test "a damaged plan is read or refused, with no panic" (position: u16, new_byte: u8?) {
  var source = copy sample().bytes
  index = Int(position) % source.size
  if new_byte is some(byte) { source[index] = byte } else { source.truncate(index) }
  _ = parse(source) catch e { expect not e.reason.is_empty() }
}
