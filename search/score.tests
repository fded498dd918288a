test "the fewest changes win, then the shortest longest chain, and then the fewest nodes" {
  expect Score.new([9, 9], changes: 1) < Score.new([1, 1], changes: 2)
  expect Score.new([3, 3]) < Score.new([4, 1])
  expect Score.new([3, 1]) < Score.new([3, 2])
}

test "the earlier result wins a tie, and any result beats none" {
  (first, second) = (Found.new([[0], [1]]), Found.new([[2], [3]]))
  expect better_of(first, second) == first
  expect better_of(none, second) == second and better_of(first, none) == first
}
