# embedding
This package fits a graph that you want, which is your *design*, inside a sparser *host* graph, such as a chip's fabric. It's for when the design needs connections that the host doesn't have directly, and it works around host nodes that are broken. Each wanted node gets a *chain* of connected host nodes, and each wanted edge gets a *link*, which is a host edge between its two chains. The chains and links together are an *embedding*, also known as a minor embedding.

Here four nodes that all meet are fitted into a grid, where `#` is broken. demo/main.stet is the program that draws it.

    . D-D-D . . .
      |   |
    B-D # D-D-A .
    | |       |
    B C-C # # A .
    | | |     |
    B-B-A-A-A-A .

    . # . . . . .

To use the package, run `stet add DIR local/embedding` in your project, where DIR is this folder.

## Finding an embedding
Describe both graphs in a `Problem`, and give that to `find` with some random numbers.

```stet
import local/embedding { Graph, Problem }
import random

fn main() {
  triangle = Graph { node_count: 3, edges: [(0, 1), (1, 2), (2, 0)] }

  // 0 1 2
  // 3 4 5
  grid = Graph { node_count: 6, edges: [(0, 1), (1, 2), (3, 4), (4, 5), (0, 3), (1, 4), (2, 5)] }
  problem = Problem.new(triangle, grid, unusable: [5])

  var rng = random.new(1)
  match embedding.find(problem, edit rng) {
    :found(found) => Console.print("chains {found.chains}, links {found.links}")
    :impossible(shortage) => Console.print("none exists: {shortage}")
    :not_found => Console.print("none was found, but one may exist")
  }
}
```

It prints `chains [[3, 4], [1], [0]], links [(4, 1), (1, 0), (0, 3)]`. `chains[v]` is the chain of wanted node v, and `links[i]` serves wanted edge i.

Both graphs are undirected, and their nodes are numbered from 0. `Problem.new` fails if a node number is out of range, or a wanted edge joins a node to itself. Only nodes can be unusable, so leave a broken edge out of the host.

The answer `:impossible` means that counting has proved that no embedding exists. The answer `:not_found` only means that the search gave up.

## Repairing an embedding
When nodes break or the design grows, give `repair` the new problem and your old chains, and it changes as few of them as it can. If you *pin* a wanted node, its chain never changes.

```stet
import local/embedding { Graph, Problem }
import random

fn main() {
  path = Graph { node_count: 3, edges: [(0, 1), (1, 2)] }

  // 0 1 2    The path lay along the top row, until node 1 broke.
  // 3 4 5
  grid = Graph { node_count: 6, edges: [(0, 1), (1, 2), (3, 4), (4, 5), (0, 3), (1, 4), (2, 5)] }
  problem = Problem.new(path, grid, unusable: [1])

  var rng = random.new(1)
  match embedding.repair(problem, [[0], [1], [2]], edit rng, pinned: [0]) {
    :found(found) => Console.print("chains {found.embedding.chains}, changed {found.changed}")
    :impossible(shortage) => Console.print("none exists: {shortage}")
    :pins_cannot_hold(fault) => Console.print("none keeps the pins: {fault}")
    :not_found => Console.print("none was found, but one may exist")
  }
}
```

It prints `chains [[0], [3, 4, 5], [2]], changed [1]`.

List the old chains in the order of your wanted nodes. They may hold unusable nodes, be in pieces, overlap or miss a neighbor. One that's empty, or missing from the end, belongs to a new node. The answer is the first of these that applies.

| Answer | When |
|-|-|
| It fails with an `InvalidRepair` | There are more chains than wanted nodes, a chain lists a node twice or one that the host doesn't have, or a pin isn't a wanted node. |
| `:impossible` | Counting shows that no embedding exists, with or without pins. |
| `:pins_cannot_hold(:flaw(…))` | A pinned chain is empty, is in pieces, has an unusable node or shares one with another pinned chain. Or a wanted edge joins two pinned nodes whose chains don't touch. |
| `:pins_cannot_hold(:walled_in(…))` | A pinned chain has fewer usable nodes next to it, outside all pinned chains, than it has unpinned neighbors. |
| `:found` | It has the `embedding`, and the wanted nodes whose chains `changed`. |
| `:not_found` | The search gave up. |

With no limit, valid chains come back unchanged, needless nodes and all. If changing one chain is enough, only one changes, given any attempt at all. With no pins, a repair finds an embedding whenever `find` would, and with no old chains either, it's the same one.

You needn't pin the pieces of your design that are *undamaged*, since that never changes fewer chains. Those are the connected pieces whose old chains are valid, are within any limit, and share no node with another old chain.

## Limiting the chains' length
Give `find` or `repair` a `limit`, and no chain that comes back has more host nodes than that. This is the same repair, with a limit of 2.

```stet
import local/embedding { Graph, Problem }
import random

fn main() {
  path = Graph { node_count: 3, edges: [(0, 1), (1, 2)] }
  grid = Graph { node_count: 6, edges: [(0, 1), (1, 2), (3, 4), (4, 5), (0, 3), (1, 4), (2, 5)] }
  problem = Problem.new(path, grid, unusable: [1])

  var rng = random.new(1)
  match embedding.repair(problem, [[0], [1], [2]], edit rng, pinned: [0], limit: 2) {
    :found(found) => Console.print("chains {found.embedding.chains}, changed {found.changed}")
    :impossible(shortage) => Console.print("none exists: {shortage}")
    :pins_cannot_hold(fault) => Console.print("none keeps the pins: {fault}")
    :not_found => Console.print("none was found, but one may exist")
  }
}
```

It prints `chains [[0], [3], [4]], changed [1, 2]`.

- If the same call with no limit gives an embedding that's within the limit, you still get one.
- A limit that can't be met gives `:not_found`, and never `:impossible` or `:pins_cannot_hold`. A limit of 0 fits only a design with no nodes.
- A repair cuts down or regrows every old chain that's over the limit, and moves others if it has to.
- A node is *spare* if the embedding is still valid without it. If your old chains are valid, and dropping spare nodes from the long ones, in whatever order, always brings them within the limit, only those chains change, given any attempt at all.
- A ring is found in a larger ring whenever the limit leaves its chains enough nodes between them. So a triangle is found in a heavy-hex chip with a limit of 4.

## Choosing an effort
To try harder or give up sooner, pass an effort such as `effort: embedding.Effort { attempts: 20 }`.

A call makes several *attempts*. Each lets the chains overlap at first, then untangles them, and then shortens them. It works in *rounds*, in which each chain is grown again once. An attempt succeeds if its chains end up apart and within any limit.

| Field | Default | Meaning |
|-|-:|-|
| `attempts` | 6 | The most attempts to make. Raise this if nothing is found. |
| `candidates` | 3 | How many attempts have to succeed before the call stops. 0 means the same as 1. |
| `untangling_rounds` | 300 | The rounds that an attempt gets to be rid of its overlaps. |
| `shortening_rounds` | 30 | The rounds then spent on shortening. A repair also uses them to put back chains that needn't have moved. |
| `refinements` | 2 | Further passes of untangling and shortening. Raise this for shorter chains. |

`find` returns the embedding with the shortest longest chain, then the fewest nodes, then the earliest. `repair` goes first by the fewest changed chains. Raising `candidates` or `attempts` never makes the result worse, and `candidates` never changes whether one is found.

## Checking and counting
These three calls make no search, and take no limit.

| Call | What it does |
|-|-|
| `check(problem, embedding)` | Checks any embedding, and fails with the first `Flaw` that it finds. |
| `link_chains(problem, chains)` | Checks chains that came without links, and finds the links. |
| `find_shortage(problem)` | Does the counting that's behind `:impossible`. |

A `Shortage` says what the host has too few of, how many it would take, and how many there are.

| Resource | What's counted |
|-|-|
| `nodes` | The shortest chain that could touch all of a node's neighbors, for each wanted node |
| `branches` | Each node's neighbors beyond two, since no chain can fork more than its nodes do |
| `edges` | The wanted edges, and those that hold the shortest chains together |
| `connected_nodes` | The nodes in the largest connected piece |

## Warnings and measurements
The times are for one core and the default effort. Chimera n is a quantum annealer's fabric of n by n cells, with up to six edges at each node.

### What may be missed
- **`:not_found` proves nothing, either way.** Counting misses many impossible cases, such as five nodes that all meet in a flat grid. Pins can also rule out every embedding in ways that `:pins_cannot_hold` doesn't cover.
- **The search is weakest in flat hosts,** where chains can't cross. It may miss a tree of 255 nodes in a 60 by 60 grid.
- **It may miss a design that needs nearly every node, or suits only some pieces of the host,** however small it is. A triangle is usually missed among 20 paths and one triangle, unless you raise `attempts`.
- **In a narrow host, a design of several pieces may be missed unless they fit end to end,** as paths do in a line or a ring, and ladders in a ladder. Those are found even with no room to spare. A piece that has to wind, or is narrower than the host, leaves holes. Fifty paths of 20 nodes are found in a 2 by 750 grid, but seldom in a 2 by 600 one, though 2 by 500 would hold them. If breaks or pins cut the host into stretches, a tight fit of pieces of different sizes may be missed.
- **If a pinned chain is over the limit, the answer is `:not_found`,** at once, and no effort will help.
- **A limit that could just be met may be missed.** `find` doesn't shorten any harder under a limit, so raise `attempts` or `refinements`. Allow at least two attempts for a ring, since the first may not get round a large one. Long chains hand nodes to others, but that doesn't find a shorter way round, or move a fork or a link in the middle of a chain. Spare nodes are dropped in just one order, so a repair that takes a particular one may be missed.

### What may come out worse than it could
- **The result may not be the best that exists.** A repair may change more chains than it has to, and raising `candidates` and `attempts` can help. With no limit, a triangle in a ring of 30 gets chains of 14, 8 and 8 nodes.
- **A mended chain can be much longer than a new search would give,** since it has to go around the chains that stay. A limit prevents that.
- **One broken node can give a repair that's far worse than a new search,** in any host. With Chimera 8 laid node for node in Chimera 16, it changed 481 of the 512 chains and gave one of 43 nodes, where `find` gives single nodes in a sixteenth of the time.
- **Repairs move the most in flat hosts.** With every 37th node of a 30 by 30 grid broken, one damaged chain of an 8 by 8 grid moved about 38 of its 64.
- **A repair doesn't shorten a chain that has come a long way through open room,** which is about 20 nodes, or 60 if other chains had to move. Joining two cliques of 8 across Chimera 120 takes 0.5 s, and gives a chain of 207 nodes where 206 would do.
- **Under a limit, a repair may change several chains where one would have done.** One broken node changes every chain of 20 nodes that all meet in Chimera 360, with a limit of 7. Keep several `candidates` for a dense design: with one, and no refinements, two of five repairs of the 32 in the last table changed every chain.

### What may be slow
- **Finding often takes three times as long as with `candidates: 1`,** and at worst as long as all the attempts. Giving up takes no longer with more candidates.
- **An attempt that fails takes time in proportion to the whole host,** however small the design is. Giving up on five nodes that all meet takes 2 s in a 50 by 50 grid, and about 20 minutes in a 1,000 by 1,000 one. In a very large host, start with `Effort { attempts: 1, untangling_rounds: 30 }`, which gives up there within a second.
- **A later attempt can be that slow even when the first has succeeded.** Four nodes that all meet take 34 s in the 1,000 by 1,000 grid, and half a second with `candidates: 1`.
- **Giving up can take twice as long if the host is in several pieces,** and twice as long again if the design is.
- **Designs of thousands of nodes can take minutes.** The time for a hub grows with the square of its neighbors, so a star takes 2 s with 10,000 leaves, and four minutes with 100,000.
- **A repair can take four times as long as `find` to give up,** and twice that if some pieces are undamaged. If an undamaged piece has to move, it may use all its `attempts`.
- **Even the smallest repair reads the whole host,** which is most of the time in Chimera 360.
- **A repair in a small host can take a hundred times as long as one attempt with no shortening rounds or refinements.** A chain that has a long way to go is only grown once for each candidate, so joining those two cliques takes under three times as long.
- **If nearly all the old chains are useless or have to move, `find` may be far faster.** It takes 2 s against a minute, for a path of 10,000 nodes in a ring that broke.
- **A repair under a tight limit can take ten times as long as a new search,** if it gives up or the design is dense. A new search takes about 1.7 s for the grid in the last table, and 4 s for the 32 in Chimera 16.
- **Giving up under a limit can take minutes.** It takes over two for 64 that all meet in Chimera 16, with one node broken and a limit of 24, where no limit takes a tenth of a second. Even a limit of 0 gets a full search.

### Measured figures
These searches are from bench/main.stet.

| Wanted | Host | Time | Longest chain |
|-|-|-:|-:|
| 32 nodes that all meet | Chimera 8 (512 nodes) | 2 s | 13 |
| 60 nodes that all meet | Chimera 16 (2,048 nodes), 2% broken | 26 s | 31 |
| A 16 by 16 grid | Chimera 16, 2% broken | 2.5 s | 3 |
| A 28 by 28 grid | Chimera 32 (8,192 nodes), 2% broken | 21 s | 5 |
| 20 nodes that all meet | Chimera 360 (a million nodes), 2% broken | 3 s | 7 |
| 36 nodes that all meet | Chimera 8, where they can't fit | 7 s | not found |

These repairs are from bench/repair.stet. The ranges are over 20 different broken nodes, and there the new search is for the first of them.

| Design and host | What happened | Chains changed by a repair / a new search | Longest chain | Time |
|-|-|-:|-:|-:|
| A 16 by 16 grid in Chimera 16 | One node broke | 1 / 255 | 3 to 9 / 3 | 0.005 s / 2.4 s |
| 32 that all meet in Chimera 16 | One node broke | 1 / 32 | 12 to 27 / 13 | 0.07 s / 6.7 s |
| 20 that all meet in Chimera 360 | One node broke | 1 / 20 | 11 / 7 | 0.7 s / 2.5 s |
| A 16 by 16 grid in Chimera 12 | Every 37th node broke, in 17 chains | 19 / 256 | 34 / 4 | 0.5 s / 2.5 s |
| A 16 by 16 grid in Chimera 12 | It gained 32 nodes | 35 / 288 | 10 / 4 | 0.5 s / 3.3 s |
| 24 that all meet in Chimera 8 | It gained 4 nodes | 7 / 28 | 45 / 10 | 2.5 s / 2.6 s |

These calls are from bench/limit.stet. The repairs are from seeds 1 to 5, with their mean time.

| Call | Limit | Chains changed | Longest chain | Time |
|-|-:|-:|-:|-:|
| Repair a 16 by 16 grid in Chimera 12, after every 37th node broke | none | 19 to 20 | 34 to 47 | 0.4 s |
| | 16 | 21 to 22 | 8 to 16 | 0.8 s |
| | 8 | 22 to 24 | 8 | 0.9 s |
| | 4 | 35 to 42 | 4 | 2.3 s |
| | 2 | | not found | 18 s |
| Repair 24 that all meet in Chimera 8, after they gained 4 | none | 7 | 34 to 45 | 1.7 s |
| | 24 | 10 to 12 | 18 to 24 | 5.3 s |
| | 16 | 12 to 18 | 15 to 16 | 9 s |
| Repair 32 that all meet in Chimera 16, after two chains broke | none | 2 | 22 | 0.1 s |
| | 16 | 5 | 16 | 25 s |
| Find 32 that all meet in Chimera 8 | none | | 13 | 1.9 s |
| | 13 | | 13 | 2 s |
| | 7 | | not found | 4 s |

## What's proved, checked and tested
rules.stet defines a valid embedding. Every wanted node has a chain that's connected and not empty, no host node is used twice, none is unusable, and each wanted edge has a host edge between its two chains.

### Proved for every input
**Checking and counting**
- `Problem.new` refuses just the input that's described above, names a fault that's really there, and keeps the rest as it was given.
- `check` accepts every valid embedding, and nothing else. `link_chains` succeeds exactly when the chains can be made into a valid embedding, and returns one with those chains. The flaw that either names is really there, and flaws.stet says what each flaw means.
- When `find_shortage` returns a shortage, no valid embedding exists. Given good input, `find` and `repair` say `:impossible` exactly then, whatever the effort and the limit.

**What `find` and `repair` return**
- Each chain is in ascending order, and the link for the wanted edge (u, v) starts in u's chain.
- No chain is longer than the limit, since a result that's over it is always passed over.
- The same arguments give the same answer. The compiler checks that neither call can reach the clock, the system's random numbers or anything else outside them.

**Repairs**
- `repair` refuses just the bad input that's described above, and the fault that it names is really there.
- Unless the input is bad or the problem impossible, it says that the pins can't hold exactly when they have one of the faults above. The one that it names is really there, with the right numbers, and no valid embedding keeps those pins.
- `changed` lists just the chains whose nodes aren't those that were given, in ascending order. That includes every old chain that was over the limit.
- Old chains that are already a valid embedding, and within any limit, come back with nothing changed, whatever the effort.

**Choosing the best**
- `find` stops as soon as its attempts are used up, `candidates` of them have succeeded, or one that succeeded has given every chain a single node, and no sooner. When `repair` stops isn't proved.
- `find` returns the result of its best attempt, in the order above. It only says `:not_found` if every attempt failed.
- While `find` shortens chains, it keeps the best embedding that any round has ended with. It passes over one that leaves no room for the wanted nodes that have no edges.
- `repair` returns an embedding that's at least as good as each of its attempts' results. An attempt may try both with the undamaged pieces in place and with them free to move, and neither result changes fewer chains than the one that's returned.

For both calls, it isn't proved that an attempt's result is the best that the attempt came across, or that any attempt succeeds. So `:not_found` can come back even when an embedding is easy to see.

**Ending**
- All six calls always end, though nothing bounds how long they take. For `find` and `repair`, a panic would count as an end.
- `Problem.new`, `check` and `link_chains` never panic, whatever they're given. Nor does `find_shortage`, short of a total that overflows 64 bits. Running out of memory isn't covered.

### Checked on every call
The search isn't trusted with these, so a mistake in it would be a panic and not a wrong answer.
- An embedding that `find` or `repair` returns is valid. It goes through the proved checker.
- A pinned chain has exactly the nodes that it was given. The proved list of changes mustn't have it.
- No path that the search takes is longer than the host. The proof that it ends relies on that.

### Only tested
On small problems, the tests compare these with trying every possibility:
- `find` and `repair` find embeddings, and don't panic. Under a limit, that comparison only goes up to a limit of 2.
- With no limit, a repair changes only one chain if that's enough.
- Only the long chains change if dropping spare nodes is sure to be enough.

These compare two calls, where the proofs are about one:
- More `candidates` or `attempts` never give a worse embedding or lose one, and `candidates` never decides whether one is found.
- Smaller pieces of the host never cost a connected design the embedding that it would get in the largest.
- A repair with no pins finds an embedding whenever `find` does.
- Pinning the undamaged pieces never gives fewer changed chains.
- Those four hold under a limit too. A limit never costs an embedding that's within it, and one that no chain could exceed changes nothing.

The scripts in test/ bound these at a real chip's size:
- Chains come out short, even with one candidate.
- A repair changes few chains, with or without a limit. It's quick, even if one chain has far to go.

These are tested on examples and drawn problems:
- A design's pieces find host pieces that suit them, and are found end to end in a narrow host. Rings are found in rings at the tightest limit that they can meet.
- Each part of the effort is spent, and refining stops once every chain is a single node. More refinements or shortening rounds give shorter chains over several runs, though they may not in any one run.
- A repair shortens the chains that it changes, and its earliest result wins a tie. With no old chains, it gives `find`'s embedding.
- Counting notices a shortage, and reports the same one as a plain model, with the same numbers.
- Which fault is named when there are several, and how the messages are worded.

## Working on the package
To see how the search works, start with search/effort.stet, and then read search/search.stet for `find` and search/repair.stet for `repair`. NOTES.md has the rules that a change must keep. The tests in tests/ have a heading for each rule.
