// Draws a map of clearing times in text, and picks out the slowest corners.
import ./basin { Basin, Cell, Place }
import ./clearing { Clearing, Time }
import ./tide

// The hours that each digit stands for: a round number, ten of which cover the slowest cell that
// clears in any of these maps.
pub fn band_hours(maps: [List<Clearing>]) -> Int {
  var slowest = 0
  for map in maps {
    for each in map {
      if each is :cleared(time) { slowest = max(slowest, time) }
    }
  }

  needed = slowest / (10 * tide.hour) + 1
  [1, 2, 3, 6, 12].first_where(hours => hours >= needed) else needed.round_up(24)
}

fn symbol(cell: Cell, clearing: Clearing, band: Int) -> Text {
  match (cell, clearing) {
    (:wall, _) => "."
    (:island, _) => "^"
    (:sea, _) => "~"
    (:dock(_), :dry) => "_"
    (:dock(_), :cut_off) => "X"
    (:dock(_), :stale) => "!"
    (:dock(_), :cleared(time)) => "{time / (band * tide.hour)}"
  }
}

pub fn legend(band: Int, days: Int) -> Text {
  """
    Each digit in a map is {band} h of clearing time: 0 is under {band} h, 1 is under {2 * band} h, and so on.
    ! not clear in {days.with_noun("day", "days")}   X cut off   _ dry   ~ sea   ^ island   . wall

    """
}

// Numbers each row, and every fifth column.
pub fn draw(basin: Basin, clearings: [Clearing], band: Int) -> Text {
  margin = "{basin.rows()}".size
  var text = " ".repeat(margin) + " 1"
  for column in 5..=basin.columns by 5 {
    text.add("{column}".pad_start(margin + 2 * column - text.size))
  }

  for index, cell in basin.cells {
    place = basin.place(index)
    if place.column == 1 { text.add("\n" + "{place.row}".pad_start(margin)) }
    text.add(" {symbol(cell, clearings[index], band)}")
  }

  text + "\n"
}

// Whether this place is a wall, an island, dry ground or off the grid.
fn is_shore(basin: Basin, clearings: [Clearing], row: Int, column: Int) -> Bool {
  cell = basin.find(Place { row, column }) else return true
  clearings[cell] is :dry and basin.cells[cell] is not :sea
}

fn is_corner(basin: Basin, clearings: [Clearing], cell: Size) -> Bool {
  Place { row, column } = basin.place(cell)
  [-1, 1].any(step => is_shore(basin, clearings, row + step, column))
    and [-1, 1].any(step => is_shore(basin, clearings, row, column + step))
}

const corners_listed = 8

// A slanting quay is a staircase of corners, so those within this many cells count as one.
const corner_size = 2

// The slowest of the corners that the sea reaches, slowest first.
pub fn slowest_corners(basin: Basin, clearings: [Clearing], horizon: Time) -> List<Size> {
  var corners = List<(Int, Size)>()
  for cell, each in clearings {
    time = each.time(horizon) else continue
    if each is not :cut_off and is_corner(basin, clearings, cell) { corners.push((-time, cell)) }
  }

  var listed = List<Size>()
  for (_, cell) in corners.sorted() {
    if listed.size == corners_listed { break }
    place = basin.place(cell)
    if listed.all(other => basin.place(other).steps_to(place) > corner_size) { listed.push(cell) }
  }

  listed
}
