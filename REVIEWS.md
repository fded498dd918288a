# Reviews

## 2027-01-09, at c987d72
The shapes are those in tests/shapes.stet. The effort is the default and the seed is 1, unless it says otherwise.

### What was tried
- About 10,000 problems cut from a known embedding, in hosts of up to five pieces, with damaged chains, pins, limits and small efforts. Each was searched and repaired, with and without a limit. Nothing panicked, and nothing broke rules 9 or 10, "one change if that's enough", "a limit never costs an embedding" or "a repair finds what `find` does". One known embedding was missed, which led to bug 2.
- Rule 8, on 415,000 pairs of searches, most of them under a limit. It held.
- Limits that a known embedding just meets: complete graphs in Chimera, rings in rings and in hexagonal hosts, and paths between pinned ends.
- Times for large hubs, many pieces, long paths, and hosts of a million nodes.

No answer was an invalid embedding, a chain over the limit or a false "impossible".

### Bugs
Both are a "not found" under a limit. Rule 5 lets a search give up, so neither breaks a rule. They're listed because the answer is plain to see, and the user is left with nothing.

**1. A repair loses a valid embedding that only has spare nodes over the limit.**
- Input: `complete(24)` in `chimera(8)`, with nothing unusable and a limit of 7. The old chains are the usual ones of 7 nodes: for i in 0..6 and l in 0..4, chain 4i + l has `8 * (8 * i + c) + 4 + l` for c in 0..=i, and `8 * (8 * r + i) + l` for r in i..6. Then add host node 9 to chain 5, 81 to chain 9, and 153 to chain 13. With no limit, `repair` accepts these as they are.
- Right answer: found, with changed `[5, 9, 13]`. Leaving out the three added nodes gives a valid embedding within the limit, and no other chain has to move.
- What it did: not found, after 11 s, and from six of seeds 1 to 8. With the other 21 chains pinned, which only makes the problem harder, it's found in under a second.
- One spare node can be enough. Take the chains that `find` gives for `complete(32)` in `chimera(8)`, add host node 33 to chain 27, and repair with a limit of 13. Changed should be `[27]`. It changed all 32, in 22 s, and with the other 31 pinned it said not found. The ticket allows several changes where one would do, but here the chains that stay do leave a way that's short enough.

**2. A triangle isn't found in a ring of nine with a limit of 3, at any effort that was tried.**
- Input: `find` for `complete(3)` in `ring(9)`, with a limit of 3.
- Right answer: found, as in `[[0, 1, 2], [3, 4, 5], [6, 7, 8]]`, which `repair` accepts as valid and within the limit.
- What it did: not found, from each of seeds 1 to 20. README.md says to raise `attempts` or `refinements`, but 200 attempts with 20 refinements, 1,000 untangling rounds and 200 shortening rounds didn't help. A repair of `[[0, 1, 2, 3, 4], [5, 6], [7, 8]]` fails from all 20 seeds too.
- The same happens to a triangle with a limit of 4 in `grid(4, 4)` with nodes 5, 6, 9 and 10 unusable, and in a heavy-hex chip, whose cells are rings of 12. In `ring(30)` it needs a limit of 14, where 10 is enough, and with no limit its chains have 14, 8 and 8 nodes.

### For the owner to decide
README.md or NOTES.md names each of these gaps, and each could hurt a user.
- **A pinned chain over the limit gives a bare "not found".** For the path in the 3 by 3 grid, with `[[0, 3, 6], [1], [2]]`, node 0 pinned and a limit of 2, no effort or seed can ever help, but the answer is the same as when one might. This is the open question in NOTES.md.
- **One broken node can change every chain under a limit.** For `complete(20)` in `chimera(360)`, with the first node of chain 2 broken, a limit of 7 changed all 20 chains. With no limit, one changed, to 11 nodes.
- **Giving up under a limit can take minutes.** For `complete(64)` in `chimera(16)`, with the usual chains of 17 nodes and node 668 broken, a repair with a limit of 24 gave up after 190 s, where no limit takes 0.06 s. Even a limit of 0 gets a full search from `find`: 96 s for `complete(4)` in `grid(1000, 1000)`.
- **A repair that has to move nearly every chain is far slower than `find`.** For `path(10000)` in `ring(10001)`, with chain i at node i and node 5,000 broken, it took 68 s, and `find` took 2 s.
