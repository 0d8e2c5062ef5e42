fn score(cost: Int, saving: Int, peak: F64) -> Score {
  Score { cost, saving, overrun: 0, peaks: [peak] }
}

fn choice(scores: [Score], goal: Goal = :best_value(10)) -> Size? {
  recommend(scores, [Mooring { name: "Berth", cell: 0, limit: 0.3 }], goal)
}

test "value counts, and not the size of the saving" {
  expect choice([score(10, 500, 0.1), score(1, 60, 0.1)]) == 1
}

test "a current may reach its limit but not pass it" {
  expect choice([score(1, 900, each(0.300001, F64.nan())), score(1, 60, 0.3)]) == 1
}

test "a tie goes to the cheaper layout, and then to the earlier" {
  expect choice([score(2, 100, 0.1), score(1, 50, 0.1), score(1, 50, 0.1)]) == 1
}

test "nothing is recommended unless it helps" {
  expect choice([]) is none
  expect choice([score(1, 9, 0.1), score(1, -50, 0.1)]) is none
}

test "values too close for a float are told apart" {
  big = Int.max_value()
  expect choice([score(big, big - 1, 0.1), score(big, big, 0.1)]) == 1
}

fn over(overrun: Size, cost: Int, saving: Int) -> Score {
  Score { cost, saving, overrun, peaks: [0.1] }
}

test "with targets, the least time over comes first, then the lower cost, then the greater saving" {
  ordered = [over(0, 9, -5), over(1, 1, 1), over(1, 2, 900), over(1, 2, 899), over(2, 1, 999)]
  (i, j) = (each(0..5), each(0..5))
  expect ordered[i].ranks_before(ordered[j], :meet_targets) == (i < j)
}

test "the cheapest safe layout that meets the targets is chosen, even if it saves nothing" {
  scores = [over(1, 1, 900), score(2, 900, 0.31), over(0, 4, 900), over(0, 3, -5)]
  expect choice(scores, :meet_targets) == 3
  expect choice(scores[..2], :meet_targets) is none
}
