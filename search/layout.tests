// Gives the owner a chain that runs through the nodes in order.
fn Layout.lay(edit self, owner: Int, nodes: [Int]) {
  for at, node in nodes { @add(owner, node, attached_to: nodes.get(at - 1)) }
}

fn Layout.nodes(self) -> List<List<Int>> { @chains.map(chain => chain.nodes().sorted()) }

// In a host that's a path, chain 1 runs between chains 0 and 2.
fn three_in_a_row() -> Layout {
  var layout = Layout.new(3, 8)
  layout.lay(0, [0])
  layout.lay(1, [1, 2, 3, 4, 5, 6])
  layout.lay(2, [7])
  layout.link(0, 0, 1, 1)
  layout.link(1, 6, 2, 7)
  layout
}

test "overlaps are counted as chains come and go" {
  var layout = Layout.new(3, 4)
  layout.lay(0, [0, 1, 2])
  layout.lay(1, [1, 2, 3])
  layout.lay(2, [2])
  expect layout.overlaps == 3 and layout.total_size == 7

  layout.tear_out(1)
  expect layout.overlaps == 1 and layout.total_size == 4 and layout.is_free(3)
  expect layout.has_overlap(0) and not layout.has_overlap(1) and layout.has_overlap(2)

  layout.tear_out(2)
  expect not layout.has_overlap(0)
}

test "tearing out a chain cuts back the branch that led to it, from either end" {
  var layout = three_in_a_row()
  (torn, left) = each((0, 6), (2, 1))
  layout.tear_out(torn)
  expect layout.nodes()[1] == [left] and layout.total_size == 2
}

test "a chain that loses its last link keeps one node" {
  var layout = three_in_a_row()
  layout.tear_out(1)
  expect layout.nodes() == [[0], [], [7]]
}

test "a long chain hands part of a branch to a short neighbor" {
  var layout = three_in_a_row()
  layout.even_out(1, 2)
  expect layout.nodes() == [[0], [1, 2, 3, 4], [5, 6, 7]]
  expect layout.chains[1].anchor(2) == 4 and layout.chains[2].anchor(1) == 5
  expect layout.occupants[5] == [2] and layout.total_size == 8
}

test "restoring undoes a tearing out" {
  var layout = three_in_a_row()
  saved = layout.save([0, 1])
  layout.tear_out(0)
  layout.restore(saved)
  expect layout == three_in_a_row()
}

test "a fixed chain isn't cut back, and isn't handed any nodes" {
  var layout = Layout.new(2, 8)
  layout.lay(0, [0, 1, 2, 3, 4, 5])
  layout.fix(1, [6, 7])
  layout.link(0, 5, 1, 6)
  layout.even_out(0, 1)
  expect layout.nodes() == [[0, 1, 2, 3, 4, 5], [6, 7]]

  layout.tear_out(0)
  expect layout.nodes() == [[], [6, 7]] and layout.is_fixed(1)

  layout.tear_out(1)
  expect layout.total_size == 0 and not layout.is_fixed(1)
}
