expect choices([1, 2, 3], 2) == [[], [1], [2], [1, 2], [3], [1, 3], [2, 3]]
expect choices([1, 2, 3], 9).size == 8
