# Notes

## Open questions about the spec
None.

## Rules that must always hold
1. Every node of my design gets a chain, and each chain is in one connected piece.
2. No host node is in two chains, and no chain has a node that I said was unusable.
3. Every edge that I wanted is served by an edge that the host really has, between the right two chains.
4. The checker accepts every embedding that keeps rules 1 to 3, and nothing else, whoever made it.
5. I'm told "impossible" only when no embedding exists. A search that gives up says just that.
6. The same graphs, with their edges listed in the same order, and the same random numbers and effort give me the same answer, and the search always ends.
7. When my input or my embedding is refused, the fault that I'm told of is really there, at the place that's named.
8. If a design that's in one piece is found in the host's largest piece alone, it's also found with smaller pieces beside that, from the same random numbers.
9. With the same problem and random numbers, raising `candidates` or `attempts` never gives me a worse embedding, and never loses one.
10. `candidates` never changes whether I'm told found, impossible or not found.

## Other rules that a user would notice
- There's no fixed bound on how long a chain may be.
- A wanted edge that's listed twice is one connection. Both listings get a link, and the links may be the same host edge.
- A wanted edge from a node to itself is refused as invalid input.
- Only nodes can be marked unusable. A broken host edge is left out of the host graph.
- The search doesn't keep to one region of the host, so a design that needs a long way round is still found.
- A host edge from a node to itself is ignored. A repeated edge or unusable node counts once.
- A graph with no nodes fits any host.
- `find` returns each chain in ascending order. `find` and `link_chains` start the link for the wanted edge (u, v) in u's chain, but `check` accepts its ends in either order.
- The checker refuses a chain that lists a node twice.
- When two chains share a node, the lower-numbered chain is named first.
- If the host is short of several things, the first of nodes, branches, edges and connected nodes is reported.
- Counting comes before the search, so it answers even with an effort of no attempts.
- An attempt only makes a second start if its first fails. If the second succeeds, the next second start uses the same pieces of the host.
- Refining stops early if a pass can't get rid of its overlaps, and the best embedding so far is returned.
