// Fits some designs into a grid that has broken nodes, and draws what it finds.

import embedding { Embedding, Graph, Problem }
import random

const width = 7
const height = 5
const broken: List<Int> = [9, 17, 18, 29]

fn grid() -> Graph {
  var edges = List<(Int, Int)>()
  for node in 0..width * height {
    if node % width < width - 1 { edges.push((node, node + 1)) }
    if node / width < height - 1 { edges.push((node, node + width)) }
  }

  Graph { node_count: width * height, edges }
}

fn all_joined(size: Size) -> Graph {
  var edges = List<(Int, Int)>()
  for a in 0..size {
    for b in a + 1..size { edges.push((a, b)) }
  }

  Graph { node_count: size, edges }
}

// Each chain has a letter, a broken node is a #, and a line is a link or holds a chain together.
fn draw(found: Embedding) {
  var marks = List.filled(width * height, '.')
  for node in broken { marks[node] = '#' }
  for owner, chain in found.chains {
    for node in chain {
      marks[node] = "ABCDEFGHIJKLMNOPQRSTUVWXYZ".char_list()[owner]
    }
  }

  for row in 0..height {
    var nodes = "", below = ""
    for node in row * width..(row + 1) * width {
      goes_right = node % width < width - 1 and is_used(found, node, node + 1)
      nodes.add("{marks[node]}{if goes_right { "-" } else { " " }}")
      below.add(if is_used(found, node, node + width) { "| " } else { "  " })
    }

    Console.print(nodes.trim_end())
    if row < height - 1 { Console.print(below.trim_end()) }
  }
}

fn is_used(found: Embedding, a: Int, b: Int) -> Bool {
  found.links.has((a, b))
    or found.links.has((b, a))
    or found.chains.any(chain => chain.has(a) and chain.has(b))
}

fn main() {
  var rng = random.new(2027)
  for size in [4, 5, 9] {
    Console.print("{size} nodes, each joined to all the others:")
    match embedding.find(Problem.new(all_joined(size), grid(), broken), edit rng) {
      :found(found) => draw(found)
      :impossible(shortage) => Console.print("impossible: {shortage}")
      :not_found => Console.print("none was found, though counting doesn't rule one out")
    }

    Console.print("")
  }

  // The checker takes chains from anywhere.
  triangle = Problem.new(all_joined(3), grid(), broken)
  _ = embedding.link_chains(triangle, [[1], [2], [8, 9]]) catch flaw {
    Console.print("A triangle placed by hand is refused: {flaw}")
    return
  }
}
