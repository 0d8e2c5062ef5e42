test "every clearing time is one digit" (time: u32) {
  band = band_hours([[:stale], [:cleared(time)]])
  expect symbol(:dock(1.0), :cleared(time), band).size == 1
}

test "each kind of cell has its symbol" {
  var drawn = basin.parse(["~ 1 1 1 1", "# 1 1 1 1"])
  drawn.add_island(9, 9)
  clearings: List<Clearing> = [
    :dry,
    :cleared(0),
    :cleared(7199),
    :cleared(7200),
    :stale,
    :dry,
    :dry,
    :cut_off,
    :stale,
    :dry,
  ]
  expect draw(drawn, clearings, 2) == "  1       5\n1 ~ 0 0 1 !\n2 . _ X ! ^\n"
}

test "corners come slowest first, without their neighbors or the middle of a quay" {
  drawn = basin.parse(["1 1 1 1 1 # 1", "1 1 ~ 1 1 # #"])
  var clearings: List<Clearing> =
    drawn.cells.map(cell => if cell is :dock(_) { Clearing.cleared(10) } else { :dry })
  clearings[2] = :stale
  clearings[6] = :cut_off
  clearings[11] = :cleared(20)
  expect slowest_corners(drawn, clearings, 100) == [11, 0]
}
