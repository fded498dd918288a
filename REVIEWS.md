# Reviews

## 2027-01-09, at c987d72
The shapes are those in tests/shapes.stet. The effort is the default and the seed is 1, unless it says otherwise.

### What was tried
- About 10,000 problems cut from a known embedding, in hosts of up to five pieces, with damaged chains, pins, limits and small efforts. Each was searched and repaired, with and without a limit. Nothing panicked, and nothing broke rules 9 or 10, "one change if that's enough", "a limit never costs an embedding" or "a repair finds what `find` does". One known embedding was missed, which led to bug 2.
- Rule 8, on 415,000 pairs of searches, most of them under a limit. It held.
- Limits that a known embedding just meets: complete graphs in Chimera, rings in rings and in hexagonal hosts, and paths between pinned ends.
- Times for large hubs, many pieces, long paths, and hosts of a million nodes.

No answer was an invalid embedding, a chain over the limit or a false "impossible".

### Bugs
Both are a "not found" under a limit. Rule 5 lets a search give up, so neither breaks a rule. They're listed because the answer is plain to see, and the user is left with nothing.

**1. A repair loses a valid embedding that only has spare nodes over the limit.**
- Input: `complete(24)` in `chimera(8)`, with nothing unusable and a limit of 7. The old chains are the usual ones of 7 nodes: for i in 0..6 and l in 0..4, chain 4i + l has `8 * (8 * i + c) + 4 + l` for c in 0..=i, and `8 * (8 * r + i) + l` for r in i..6. Then add host node 9 to chain 5, 81 to chain 9, and 153 to chain 13. With no limit, `repair` accepts these as they are.
- Right answer: found, with changed `[5, 9, 13]`. Leaving out the three added nodes gives a valid embedding within the limit, and no other chain has to move.
- What it did: not found, after 11 s, and from six of seeds 1 to 8. With the other 21 chains pinned, which only makes the problem harder, it's found in under a second.
- One spare node can be enough. Take the chains that `find` gives for `complete(32)` in `chimera(8)`, add host node 33 to chain 27, and repair with a limit of 13. Changed should be `[27]`. It changed all 32, in 22 s, and with the other 31 pinned it said not found. The ticket allows several changes where one would do, but here the chains that stay do leave a way that's short enough.

**2. A triangle isn't found in a ring of nine with a limit of 3, at any effort that was tried.**
- Input: `find` for `complete(3)` in `ring(9)`, with a limit of 3.
- Right answer: found, as in `[[0, 1, 2], [3, 4, 5], [6, 7, 8]]`, which `repair` accepts as valid and within the limit.
- What it did: not found, from each of seeds 1 to 20. README.md says to raise `attempts` or `refinements`, but 200 attempts with 20 refinements, 1,000 untangling rounds and 200 shortening rounds didn't help. A repair of `[[0, 1, 2, 3, 4], [5, 6], [7, 8]]` fails from all 20 seeds too.
- The same happens to a triangle with a limit of 4 in `grid(4, 4)` with nodes 5, 6, 9 and 10 unusable, and in a heavy-hex chip, whose cells are rings of 12. In `ring(30)` it needs a limit of 14, where 10 is enough, and with no limit its chains have 14, 8 and 8 nodes.

### For the owner to decide
README.md or NOTES.md names each of these gaps, and each could hurt a user.
- **A pinned chain over the limit gives a bare "not found".** For the path in the 3 by 3 grid, with `[[0, 3, 6], [1], [2]]`, node 0 pinned and a limit of 2, no effort or seed can ever help, but the answer is the same as when one might. This is the open question in NOTES.md.
- **One broken node can change every chain under a limit.** For `complete(20)` in `chimera(360)`, with the first node of chain 2 broken, a limit of 7 changed all 20 chains. With no limit, one changed, to 11 nodes.
- **Giving up under a limit can take minutes.** For `complete(64)` in `chimera(16)`, with the usual chains of 17 nodes and node 668 broken, a repair with a limit of 24 gave up after 190 s, where no limit takes 0.06 s. Even a limit of 0 gets a full search from `find`: 96 s for `complete(4)` in `grid(1000, 1000)`.
- **A repair that has to move nearly every chain is far slower than `find`.** For `path(10000)` in `ring(10001)`, with chain i at node i and node 5,000 broken, it took 68 s, and `find` took 2 s.

## 2027-01-09, at 9f6acbb
The review above was mostly about limits, so this one is about calls with none. The code hasn't changed since, so its bugs stand. Shapes, effort and seed are as above, and "50 × `path(20)`" means `apart` of 50 copies. The times are for one core, with the other three often busy.

### What was tried
- About 24,000 problems cut from a known embedding, in king's graphs, hypercubes, trees, ladders, grids, Chimera, rows of cliques, and bipartite and random hosts. Each was searched and repaired, some with pins, and two in five with an odd effort, from no rounds to 2,000. A separate checker accepted every embedding. Nothing panicked, was wrongly refused, or broke rule 9 or "one change if that's enough". At the default effort, `find` gave up on 420 and `repair` on one.
- Every one of those answers was the same as at 441cfdd, before there were limits. Repeated edges, host loops, repeated pins and unusable nodes, reversed old chains and a limit of 2^56 changed none of them either.
- Graphs in themselves, designs of many pieces, dense hosts, and repairs compared with the same repair with the undamaged pieces pinned.
- Times for repairs of designs that grow or join up, and the gaps in README.md that the last review didn't list.
- README.md's examples, from a new project by `stet add`, and the demo. They print what it says.

### Bugs
Neither is an invalid embedding or a false "impossible".

**1. A repair takes nearly seven minutes to add one edge to a design of 16 nodes.**
- Input: `find` for 2 × `complete(8)` in `chimera(360)`, which puts the two far apart. Add the wanted edge (0, 8), and `repair` those chains from a fresh seed of 1.
- Right answer: one changed chain, in a few seconds. `Effort { attempts: 1, shortening_rounds: 0, refinements: 0 }` gives one of 390 nodes in 2.4 s, and `find` takes 1.2 s for the new design. README.md shows 0.7 s for a repair in this host. Its warnings about large hosts are for attempts that fail or are blocked, and here the way is open.
- What it did: it took 408 s, for a chain of 389 nodes. With `candidates: 1` it took 150 s.
- The smallest design that showed it is `path(3)` in `grid(1000, 1000)`, with the old chains `[[0], [], [999999]]`. That took 175 s, or 182 s with both ends pinned. With those pins, the small effort above gives a chain of the same length, the shortest possible, in 1.3 s.

**2. A design of many separate pieces isn't found in a narrow host that's four fifths empty.**
- Input: `find` for 50 × `path(20)` in `path(5000)`.
- Right answer: found, as with chain i at host node i, which `repair` accepts unchanged. Adding 49 wanted edges to make it `path(1000)` can only make it harder, and that's found from all of seeds 1 to 20. Rule 5 lets a search give up, but the answer is plain to see. README.md warns of flat hosts, but these pieces needn't cross or even touch, and the host is in one piece and far from full.
- What it did: not found, from all of seeds 1 to 20. It also failed with 200 attempts (41 s), with 10,000 untangling rounds (46 s), and as a repair that was given the first path's chains.
- In `path(10000)`, which is nine tenths empty, it's found from 4 of 20 seeds. 10 × `path(10)` is found in `ring(150)` from 1 of 20. 50 × `grid(2, 10)` is found in `grid(2, 2500)` from none of 10, and `grid(2, 500)` from all 10.

### For the owner to decide
README.md names each of these gaps, and each could hurt a user.
- **A repair moves an undamaged piece of the design, when there's free room for the damaged one.** Put 32 copies of K4,4 in the first 32 cells of `chimera(8)`, with chain i at node i, and break node 72. Moving that one copy changes 8 chains, and is what happens if the others are pinned. With no pins, the copy next door moved too, for 16 changes, from 15 of 20 seeds, and only one seed gave 8. With 2,500 × `path(2)` on the first 5,000 nodes of `grid(100, 100)` and every 37th node broken, 579 to 683 chains changed, where 269 would do.
- **One broken node can give a repair that's far worse than a new search, and not just in a flat host.** Put `chimera(8)` in the top left cells of `chimera(16)`, node for node, and break node 411. The repair changed 481 of the 512 chains, gave one of 43 nodes, and took 99 s. `find` gives every chain a single node in 6 s.
- **A design that suits only some pieces of the host is often missed, even when it's tiny.** A triangle is found from 4 of 20 seeds in a host of 20 × `path(4)` and then one triangle. Ten triangles are found from 7 of 20 in a host of 20 × (`path(3)`, `ring(3)`). Giving up takes under a tenth of a second there, and 200 attempts found both.
- **The default effort is slow on small designs in large flat hosts.** Giving up on `complete(5)` took 68 s in `grid(200, 200)`. Finding `complete(4)` took 35 s in `grid(1000, 1000)`, and 0.7 s with one candidate.
- **The time for a hub grows with the square of its neighbors.** Finding `star(n)` in itself took 2 s for 10,000 leaves, 18 s for 30,000 and 244 s for 100,000.
