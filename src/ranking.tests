fn score(cost: Int, saving: Int, peak: F64) -> Score { Score { cost, saving, peaks: [peak] } }

fn choice(scores: [Score]) -> Size? {
  recommend(scores, [Mooring { name: "Berth", cell: 0, limit: 0.3 }], 10)
}

test "value counts, and not the size of the saving" {
  expect choice([score(10, 500, 0.1), score(1, 60, 0.1)]) == 1
}

test "a current may reach its limit but not pass it" {
  expect choice([score(1, 900, each(0.300001, F64.nan())), score(1, 60, 0.3)]) == 1
}

test "a tie goes to the cheaper layout, and then to the earlier" {
  expect choice([score(2, 100, 0.1), score(1, 50, 0.1), score(1, 50, 0.1)]) == 1
}

test "nothing is recommended unless it helps" {
  expect choice([]) is none
  expect choice([score(1, 9, 0.1), score(1, -50, 0.1)]) is none
}

test "values too close for a float are told apart" {
  big = Int.max_value()
  expect choice([score(big, big - 1, 0.1), score(big, big, 0.1)]) == 1
}
