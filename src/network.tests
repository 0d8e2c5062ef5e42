import ./builders { culvert }

fn links_of(rows: [Text], culverts: [Culvert] = []) -> List<Link> {
  links(basin.parse(rows), 10.0, culverts, 1.0)
}

fn ends(found: [Link]) -> List<(Int, Int)> { found.map(link => (Int(link.from), Int(link.to))) }

test "water cells are linked by their sides, but not by corners or around the grid's edge" {
  expect ends(links_of(["~ 2 2", "2 # 2"])) == [(0, 1), (0, 3), (1, 2), (2, 5)]
  expect links_of(["# 2", "2 #"]).is_empty()
  expect links_of(["~ ~"]).is_empty()
}

test "a bank that no tide tops is as good as a wall" {
  expect links_of(["~ -1 2"]).is_empty()
  expect links_of(["~ -0.9 2"]).map(link => link.sill) == [0.9, 0.9]
}

test "a culvert passes under a wall" {
  pipe = culvert(2, 0, width: 3.0, height: 2.0)
  [link] = links_of(["~ # 4"], [pipe]) else panic("there's one link")
  expect (link.from, link.to, link.kind) == (2, 0, :culvert(0))
  expect (link.sill, link.width, link.height, link.length) == (-4.0, 3.0, 2.0, 20.0)
  expect (link.east, link.south) == (-1.0, 0.0)
}

test "only the part of a culvert that's above the bed and below the tide counts" {
  pipe = culvert(2, 0, width: 3.0, height: 2.0, floor_depth: 4.5)
  expect links_of(["~ # 4"], [pipe]).map(link => (link.sill, link.height)) == [(-4.0, 1.5)]
  expect links_of(["~ # 4"], [Culvert { ..pipe, floor_depth: 6.0 }]).is_empty()
  expect links_of(["~ # 4"], [Culvert { ..pipe, floor_depth: -1.0 }]).is_empty()
}
