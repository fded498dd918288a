test "pieces come largest first, and each is in breadth-first order" {
  lists: List<List<Int>> = [[1], [0], [], [5], [5], [3, 4]]
  expect pieces_of(lists.map(list => Set.of(list))) == [[3, 5, 4], [0, 1], [2]]
}
