# embedding
Fits a graph that you want inside a sparser host graph, such as a chip's fabric, and works around broken host nodes. Each wanted node gets a *chain* of connected host nodes, and each wanted edge gets a *link*, which is a host edge between its two chains. This is also known as minor embedding.

Here four nodes that all meet are fitted into a grid, where `#` is broken:

    . D-D-D . . .
      |   |
    B-D # D-D-A .
    | |       |
    B C-C # # A .
    | | |     |
    B-B-A-A-A-A .

    . # . . . . .

demo/main.stet is the program that draws it.

## Using it
Add the package to your project with `stet add DIR local/embedding`, where DIR is this folder.

```stet
import local/embedding { Graph, Problem }
import random

fn main() {
  triangle = Graph { node_count: 3, edges: [(0, 1), (1, 2), (2, 0)] }

  // 0 1 2
  // 3 4 5
  grid = Graph { node_count: 6, edges: [(0, 1), (1, 2), (3, 4), (4, 5), (0, 3), (1, 4), (2, 5)] }
  problem = Problem.new(triangle, grid, unusable: [5])

  var rng = random.new(1)
  match embedding.find(problem, edit rng) {
    :found(found) => Console.print("chains {found.chains}, links {found.links}")
    :impossible(shortage) => Console.print("none exists: {shortage}")
    :not_found => Console.print("none was found, but one may exist")
  }
}
```

It prints `chains [[3, 4], [1], [0]], links [(4, 1), (1, 0), (0, 3)]`. `chains[v]` is the chain of wanted node v, and `links[i]` serves wanted edge i.

| Call | What it does |
|-|-|
| `Problem.new(wanted, host, unusable)` | Takes two undirected graphs, whose nodes are numbered from 0. It fails if a node number is out of range, or a wanted edge joins a node to itself. |
| `find(problem, edit rng, effort, limit)` | Returns `:found`, `:impossible` or `:not_found`. The effort and the [limit](#limiting-the-chains-length) are optional. |
| `repair(problem, old_chains, edit rng, effort, pinned, limit)` | Mends an embedding that you already have, and changes as few chains as it can. The effort, the pins and the limit are optional. |
| `check(problem, embedding)` | Checks any embedding, and fails with the first `Flaw` that it finds. |
| `link_chains(problem, chains)` | Checks chains that came without links, and finds the links. |
| `find_shortage(problem)` | Does just the counting, with no search. |

**`:impossible` is a proof, and `:not_found` isn't.** A `Shortage` says what the host has too few of, how many it would take, and how many there are. Counting misses many impossible cases, such as five nodes that all meet in a flat grid, and those end as `:not_found`.

| Resource | What's counted |
|-|-|
| `nodes` | The shortest chain that could touch all of a node's neighbors, for each wanted node |
| `branches` | Each node's neighbors beyond two, since no chain can fork more than its nodes do |
| `edges` | The wanted edges, and those that hold the shortest chains together |
| `connected_nodes` | The nodes in the largest connected piece |

## The search
Each chain is grown along the cheapest paths to its neighbors' chains, and may overlap others at first. In each *round*, every chain is torn out and grown again, while shared nodes get dearer. Once nothing overlaps, more rounds shorten the chains. That's one *attempt*, and it keeps the best of the embeddings seen before and after each of those rounds.

An attempt can be unlucky, so the search goes on until three have succeeded or the attempts are used up. It stops at once if every chain is a single node. `find` returns the best that any attempt found: the one with the shortest longest chain, then the fewest nodes, then the earliest. **That may still not be the best that exists.** Raising `candidates` or `attempts` never makes it worse, and `candidates` never changes whether an embedding is found.

**Finding often takes three times as long as with `candidates: 1`, and at worst as long as all the attempts.** Giving up takes no longer.

A host may be in several pieces, as it often is once nodes break. Each attempt puts the design's pieces where there's the most room. If that fails, it makes a second start with other pieces of the host, chosen at random, so giving up can take twice as long. An attempt counts as one candidate, whichever start succeeded. A piece of the design that fitted in one second start usually stays in the same piece of the host for the next.

**Pieces that fit end to end in a narrow host are found.** If an attempt has failed and the design has several pieces with edges, it makes one more start. That lays them one after another from the host's far ends, largest first, each in the first gap that it can be made to fit. Giving up on such a design can take twice as long again. This finds paths in a line or a ring, and ladders in a ladder, even with no room to spare. Where it stops:
- A piece that has to wind, or is narrower than the host, leaves holes that aren't filled. Fifty paths of 20 nodes are found in a 2 by 750 grid, but seldom in a 2 by 600 one, though 2 by 500 would hold them.
- If breaks or pins cut the host into stretches, it doesn't try other ways to share the pieces among those, so it may miss a tight fit of pieces of different sizes.

To try harder or give up sooner, pass an effort such as `embedding.Effort { attempts: 20 }`.

| Field | Default | Meaning |
|-|-:|-|
| `attempts` | 6 | The most tries from nothing |
| `candidates` | 3 | How many attempts have to succeed before the search stops. 0 means the same as 1. |
| `untangling_rounds` | 300 | Rounds that an attempt gets to be rid of its overlaps |
| `shortening_rounds` | 30 | Rounds then spent on shortening |
| `refinements` | 2 | Further passes of untangling and shortening. Raise this for shorter chains. |

These times are from bench/main.stet, on one core with the default effort. Chimera n is a quantum annealer's fabric of n by n cells, with up to six edges at each node.

| Wanted | Host | Time | Longest chain |
|-|-|-:|-:|
| 32 nodes that all meet | Chimera 8 (512 nodes) | 2 s | 13 |
| 60 nodes that all meet | Chimera 16 (2,048 nodes), 2% broken | 26 s | 31 |
| A 16 by 16 grid | Chimera 16, 2% broken | 2.5 s | 3 |
| A 28 by 28 grid | Chimera 32 (8,192 nodes), 2% broken | 21 s | 5 |
| 20 nodes that all meet | Chimera 360 (a million nodes), 2% broken | 3 s | 7 |
| 36 nodes that all meet | Chimera 8, where they can't fit | 7 s | not found |

**An attempt that fails takes time in proportion to the whole host,** however small the design is, since a chain that's blocked may search all of it. Giving up on five nodes that all meet takes 2 s in a 50 by 50 grid, and about 20 minutes in a 1,000 by 1,000 one. In a very large host, start with a small effort such as `Effort { attempts: 1, untangling_rounds: 30 }`, which gives up there within a second. Designs of thousands of nodes can take minutes too.

A later attempt can be that slow even when the first has succeeded. Every second one begins by trying to avoid all overlaps, so its chains are often blocked. Four nodes that all meet take 34 s in the 1,000 by 1,000 grid, and half a second with `candidates: 1`.

The search is weakest in flat hosts, where chains can't cross: it may miss a tree of 255 nodes in a 60 by 60 grid. It may also miss a design that needs nearly every node, or that suits only some pieces of the host, however small it is: a triangle is usually missed among 20 paths and one triangle, unless you raise `attempts`.

The time for a hub grows with the square of its neighbors. A star takes 2 s with 10,000 leaves, and four minutes with 100,000.

## Repairing an embedding
When nodes break or the design grows, give `repair` the new problem and your old chains, in the order of your wanted nodes. They may hold unusable nodes, be in pieces, overlap or miss a neighbor. One that's empty, or missing from the end, belongs to a new node. The chain of a wanted node that's *pinned* never changes.

```stet
import local/embedding { Graph, Problem }
import random

fn main() {
  path = Graph { node_count: 3, edges: [(0, 1), (1, 2)] }

  // 0 1 2    The path lay along the top row, until node 1 broke.
  // 3 4 5
  grid = Graph { node_count: 6, edges: [(0, 1), (1, 2), (3, 4), (4, 5), (0, 3), (1, 4), (2, 5)] }
  problem = Problem.new(path, grid, unusable: [1])

  var rng = random.new(1)
  match embedding.repair(problem, [[0], [1], [2]], edit rng, pinned: [0]) {
    :found(found) => Console.print("chains {found.embedding.chains}, changed {found.changed}")
    :impossible(shortage) => Console.print("none exists: {shortage}")
    :pins_cannot_hold(fault) => Console.print("none keeps the pins: {fault}")
    :not_found => Console.print("none was found, but one may exist")
  }
}
```

It prints `chains [[0], [3, 4, 5], [2]], changed [1]`. The answer is the first of these that applies.

| Answer | When |
|-|-|
| It fails with an `InvalidRepair` | There are more chains than wanted nodes, a chain lists a node twice or one that the host doesn't have, or a pin isn't a wanted node. |
| `:impossible` | Counting shows that no embedding exists, with or without pins. |
| `:pins_cannot_hold(:flaw(…))` | A pinned chain is empty, is in pieces, has an unusable node or shares one with another pinned chain. Or a wanted edge joins two pinned nodes whose chains don't touch. |
| `:pins_cannot_hold(:walled_in(chain, needed, available))` | A pinned chain has fewer usable nodes next to it, outside all pinned chains, than it has unpinned neighbors. |
| `:found` | It has the `embedding`, and the wanted nodes whose chains `changed`, in ascending order. |
| `:not_found` | The search gave up. Pins can rule out every embedding in ways that aren't listed above, and those end here too. |

Of the embeddings that it finds, `repair` returns the one with the fewest changed chains, then the shortest longest chain, then the fewest nodes, then the earliest. With no limit, valid chains come back unchanged, needless nodes and all, and if changing one chain is enough, only one changes, given any attempt at all. Otherwise it may change more than the fewest possible, and raising `candidates` and `attempts` can help.

**A mended chain can be much longer than a new search would give,** since fewer changes come first, and it has to go around the chains that stay. A [limit](#limiting-the-chains-length) prevents that. These figures are from bench/repair.stet, on one core with the default effort. The ranges are over 20 different broken nodes, and there the new search is for the first of them.

| Design and host | What happened | Chains changed by a repair / a new search | Longest chain | Time |
|-|-|-:|-:|-:|
| A 16 by 16 grid in Chimera 16 | One node broke | 1 / 255 | 3 to 9 / 3 | 0.005 s / 2.4 s |
| 32 that all meet in Chimera 16 | One node broke | 1 / 32 | 12 to 27 / 13 | 0.07 s / 6.7 s |
| 20 that all meet in Chimera 360 | One node broke | 1 / 20 | 11 / 7 | 0.7 s / 2.5 s |
| A 16 by 16 grid in Chimera 12 | Every 37th node broke, in 17 chains | 19 / 256 | 34 / 4 | 0.5 s / 2.5 s |
| A 16 by 16 grid in Chimera 12 | It gained 32 nodes | 35 / 288 | 10 / 4 | 0.5 s / 3.3 s |
| 24 that all meet in Chimera 8 | It gained 4 nodes | 7 / 28 | 45 / 10 | 2.5 s / 2.6 s |

Each attempt makes up to four kinds of start, and stops at the first that succeeds.
1. It regrows just the damaged chains, around all the others.
2. It lets them push unpinned chains out of their way. As it shortens, it puts back those that turn out not to have needed moving.
3. It starts again on each part of the design that was left tangled, perhaps in another piece of the host.
4. It lays the damaged and new pieces end to end in the free room, as `find` does, apart from those that have a pin.

A piece of the design is *undamaged* if its old chains are valid for it, are within any limit, and share no node with another old chain. Each attempt first holds those pieces in place, so **pinning them all yourself never changes fewer chains.** If that fails or has to move sound chains, it tries again with them free, and takes that result if it changes fewer. It goes on until `candidates` attempts have succeeded with them held, so where one has to move, it may use all its `attempts`.

**A chain that has come a long way through open room isn't regrown to shorten it,** since that would search all the room again. A long way is 20 nodes in the open, or 60 if other chains had to be moved, and one more for each neighbor. Joining two cliques of 8 across Chimera 120 takes 0.5 s, or under three times as long as one attempt with no shortening rounds or refinements, and gives a chain of 207 nodes where 206 would do. Each candidate grows it once more. Shorter ways get every round, so in a small host they can take a hundred times as long as that one attempt.

If the first attempt fails and nothing is pinned, a search from nothing is made too. So a repair with no pins finds an embedding whenever `find` would, and with no old chains either it gives the same one.

**Giving up can take four times as long as `find` does,** and twice that if some pieces are undamaged. Even the smallest repair reads the whole host, which is most of the time in Chimera 360. A repair is weakest in flat hosts, where chains can't cross: with every 37th node of a 30 by 30 grid broken, one damaged chain of an 8 by 8 grid moved about 38 of its 64. If nearly all the old chains are useless or have to move, `find` may be far faster: 2 s against a minute, for a path of 10,000 nodes in a ring that broke. And one broken node can give a repair that's far worse than a new search, in any host. With Chimera 8 laid node for node in Chimera 16, it changed 481 of the 512 chains and gave one of 43 nodes, where `find` gives single nodes in a sixteenth of the time.

## Limiting the chains' length
Give `find` or `repair` a `limit`, and no chain that comes back has more host nodes than that. In the example above,

```stet
embedding.repair(problem, [[0], [1], [2]], edit rng, pinned: [0], limit: 2)
```

gives `chains [[0], [3], [4]], changed [1, 2]`.

- An attempt only succeeds if every chain is within the limit, and the best of those is chosen as usual. If the same call with no limit gives an embedding that's within it, you still get one.
- A limit that can't be met gives `:not_found`, and never `:impossible` or `:pins_cannot_hold`. A limit of 0 fits only a design with no nodes. `check`, `link_chains` and `find_shortage` take no limit.
- A repair cuts down or regrows every old chain that's over the limit, and lists it as changed. **If that chain is pinned, the answer is `:not_found`,** at once.
- A node is *spare* if the embedding is still valid without it. If your old chains are valid, and dropping spare nodes from the long ones, in whatever order, always brings them within the limit, only those chains change, given any attempt at all. It tries just one order, so it may miss a repair that takes a particular one.
- Where the chains that stay leave no way that's short enough, a repair moves others, as few as it can manage. It may change several where one would have done.

Each attempt first goes as it would with no limit. A chain that comes out too long then drops its spare nodes, and hands nodes from the tips of its branches to unpinned chains that have room, by way of full ones if need be. If that isn't enough, `find` passes over the attempt, and tries other pieces of the host if there are any. It doesn't shorten any harder, so raise `attempts` or `refinements` for a tight limit. A repair also starts again, and charges long chains more and more for their length, until they push others out of the way.

**A triangle is found in a ring whenever the limit is at least a third of the ring,** by a search or a repair, and so in a heavy-hex chip with a limit of 4. The same goes for any ring in a larger one, if its chains can have enough nodes between them. Allow at least two attempts, since the first may not get round a large ring. This only shares out the nodes that an attempt has already taken. It doesn't look for a shorter way round, or move a fork or a link that's in the middle of a chain, so a design with more edges may still be missed under a limit that it could just meet. With no limit, nothing is shared out, and a triangle in a ring of 30 has chains of 14, 8 and 8 nodes.

These figures are from bench/limit.stet, on one core with the default effort. The repairs are from seeds 1 to 5, with their mean time.

| Call | Limit | Chains changed | Longest chain | Time |
|-|-:|-:|-:|-:|
| Repair a 16 by 16 grid in Chimera 12, after every 37th node broke | none | 19 to 20 | 34 to 47 | 0.4 s |
| | 16 | 21 to 22 | 8 to 16 | 0.8 s |
| | 8 | 22 to 24 | 8 | 0.9 s |
| | 4 | 35 to 42 | 4 | 2.3 s |
| | 2 | | not found | 18 s |
| Repair 24 that all meet in Chimera 8, after they gained 4 | none | 7 | 34 to 45 | 1.7 s |
| | 24 | 10 to 12 | 18 to 24 | 5.3 s |
| | 16 | 12 to 18 | 15 to 16 | 9 s |
| Repair 32 that all meet in Chimera 16, after two chains broke | none | 2 | 22 | 0.1 s |
| | 16 | 5 | 16 | 25 s |
| Find 32 that all meet in Chimera 8 | none | | 13 | 1.9 s |
| | 13 | | 13 | 2 s |
| | 7 | | not found | 4 s |

**A repair under a tight limit can take ten times as long as a new search,** which takes about 1.7 s for that grid and 4 s for the 32 in Chimera 16. That happens when it gives up, and in a dense design, where moving one chain tends to move them all before most are put back. Keep several `candidates` there: with one, and no refinements, two of those five repairs changed all 32 chains.

Under a limit, one broken node can change every chain even at the default effort, as it does for 20 nodes that all meet in Chimera 360 with a limit of 7. And giving up can take minutes: over two for 64 that all meet in Chimera 16, with one node broken and a limit of 24, where no limit takes a tenth of a second. Even a limit of 0 gets a full search.

## What's proved
rules.stet defines a valid embedding. Every wanted node has a chain that's connected and not empty, no host node is used twice, none is unusable, and each wanted edge has a host edge between its two chains.

**Checking and counting**
- `Problem.new` refuses just the input that's described above, and keeps the rest as it was given. The edge or node that it names really has that fault.
- `check` accepts every valid embedding, and nothing else.
- `link_chains` succeeds exactly when the chains can be made into a valid embedding, and returns one with those chains.
- The flaw that `check` or `link_chains` names is really there, at the chain, node or edge that it names. flaws.stet says what each flaw means.
- When `find_shortage` returns a shortage, no valid embedding exists. Given good input, `find` and `repair` say `:impossible` exactly then, whatever the effort and the limit.

**What `find` and `repair` return**
- Each chain is in ascending order, and the link for the wanted edge (u, v) starts in u's chain.
- No chain is longer than the limit.

**Repairs**
- `repair` refuses just the bad input that's described above, and the fault that it names is really there.
- Unless the input is bad or the problem impossible, it says that the pins can't hold exactly when they have one of the faults above. The one that it names is really there, with the right numbers, and no valid embedding keeps those pins.
- `changed` lists just the chains whose nodes aren't those that were given, in ascending order. That includes every old chain that was over the limit.
- Old chains that are already a valid embedding, and within any limit, come back with nothing changed, whatever the effort.

**Choosing the best**
- `find` stops as soon as its attempts are used up, `candidates` of them have succeeded, or one that succeeded has given every chain a single node, and no sooner. When `repair` stops isn't proved.
- `find` returns the result of its best attempt, judged by the longest chain, then the number of nodes, then which came first. It only says `:not_found` if every attempt failed.
- While an attempt of `find` shortens its chains, it keeps the best embedding that any round has ended with. It passes over one that leaves no room for the wanted nodes that have no edges.
- `repair` returns an embedding that's at least as good as each of its attempts' results, judged by the changed chains, then the longest chain, then the number of nodes. Whether an attempt held the undamaged pieces in place or let them move, neither result changes fewer chains than the one that's returned.

For both calls, it isn't proved that an attempt's result is the best that the attempt came across, or that any attempt succeeds. So `:not_found` can come back even when an embedding is easy to see.

**Ending**
- All six calls always end, though nothing bounds how long they take. For `find` and `repair`, a panic would count as an end.
- `Problem.new`, `check` and `link_chains` never panic, whatever they're given. Nor does `find_shortage`, short of a total that overflows 64 bits. Running out of memory isn't covered.

The compiler also checks that `find` and `repair` can't reach the clock, the system's random numbers or anything else outside their arguments, so the same arguments give the same answer.

**Checked on every call:** an embedding that `find` or `repair` returns is valid, and a pinned chain has exactly the nodes that it was given. The search's chains go through the proved checker and the proved list of changes, so a mistake would be a panic and not a wrong answer. The proof that the search ends also leans on one such check, that a path is never longer than the host.

**Only tested:**
- That the search finds embeddings, and doesn't panic. On small problems, the tests compare its answers with trying every possibility.
- That smaller pieces of the host never cost a connected design the embedding that it would get in the largest, that a design's pieces find host pieces that suit them, and that they're found end to end in a narrow host.
- That raising `candidates` or `attempts` never gives a worse embedding or loses one, and that `candidates` never decides whether one is found. The proofs above are about one call, and these compare two.
- That `repair` finds embeddings and doesn't panic, and that with no limit it changes only one chain if that's enough. On small problems, the tests compare these with trying every possibility.
- That pinning the undamaged pieces never gives fewer changed chains. That compares two calls.
- That only the long chains change if dropping spare nodes is sure to be enough. On small problems, the tests compare this with trying every order.
- That a repair with no pins finds an embedding whenever `find` does, and the same one if it has no old chains. Also that the rules on raising `candidates` and `attempts` hold for it, and that the earliest wins a tie.
- That a repair changes few chains, shortens them, and is quick. test/repair.stet bounds the changes and the time at a real chip's size, and test/long_way.stet the time for a chain that has far to go.
- That a limit never costs an embedding that's within it, that one no chain could exceed changes nothing, and that the rules above on smaller pieces, on more effort and on finding what `find` does hold under one.
- That embeddings are found under a limit, and that a repair then changes few chains. test/limit.stet bounds those at a real chip's size. The tests also compare with trying every possibility, but only for limits of up to 2 in tiny hosts. Rings in rings are tested at the tightest limit that they can meet.
- That chains come out short. With one candidate, test/chip.stet bounds their lengths for three designs in a broken chip of 2,048 nodes, and test/tuning.stet shows that two of the search's steps save nodes.
- That an attempt stops refining once every chain is a single node.
- That each part of the effort is spent, and that more refinements or shortening rounds give shorter chains over several runs. They may not in any one run.
- That counting notices a shortage, which one it reports, and its numbers. These are compared with a plain model.
- Which flaw is named when there are several, and the wording of the messages.
