# Notes

## Open questions about the spec
There are none.

## Rules that must always hold
These hold with or without a limit. They hold for a repair too, apart from rule 8, which is about a search from nothing.
1. Every node of my design gets a chain, and each chain is in one connected piece.
2. No host node is in two chains, and no chain has a node that I said was unusable.
3. Every edge that I wanted is served by an edge that the host really has, between the right two chains.
4. The checker accepts every embedding that keeps rules 1 to 3, and nothing else, whoever made it.
5. I'm told "impossible" only when no embedding exists. A search that gives up says just that.
6. The same graphs, with their edges listed in the same order, and the same random numbers, effort and limit give me the same answer, and the search always ends. A repair also needs the same old chains and pins.
7. When my input, my embedding or my pins are refused, the fault that I'm told of is really there, at the place that's named.
8. If a design that's in one piece is found in the host's largest piece alone, it's also found with smaller pieces beside that, from the same random numbers.
9. With the same problem and random numbers, raising `candidates` or `attempts` never gives me a worse embedding, and never loses one. A repair is judged first by how many chains changed.
10. `candidates` never changes whether I'm told found, impossible or not found.
11. A pinned chain comes back with exactly the nodes that I gave it.
12. Every chain that isn't listed as changed has exactly the nodes that I gave it, and every listed one differs.
13. I'm told that my pins can't hold only when no embedding keeps them.
14. When I give a limit, no chain that comes back is longer than it.
15. If dropping spare nodes is sure to bring my valid chains within the limit, a repair is found, and only the long ones change. That takes one attempt, and no pin on them.
16. Pinning the undamaged pieces myself never gives me a repair with fewer changed chains, from the same random numbers.

## Other rules that a user would notice
- A chain may be of any length unless I give a limit. One of exactly that many nodes is within it, and a limit of 0 fits only a design with no nodes.
- An attempt only succeeds, and counts as a candidate, if every chain is within the limit, after the long ones have dropped their spare nodes and handed what they can to others.
- If the same call with no limit gives an embedding that's within the limit, I still get one.
- A limit never makes the answer "impossible" or "the pins can't hold", however small it is. The checker and the counting take none.
- A wanted edge that's listed twice is one connection. Both listings get a link, and the links may be the same host edge.
- A wanted edge from a node to itself is refused as invalid input.
- Only nodes can be marked unusable. A broken host edge is left out of the host graph.
- The search doesn't keep to one region of the host, so a design that needs a long way round is still found.
- A host edge from a node to itself is ignored. A repeated edge or unusable node counts once.
- A graph with no nodes fits any host.
- `find` returns each chain in ascending order. `find` and `link_chains` start the link for the wanted edge (u, v) in u's chain, but `check` accepts its ends in either order.
- The checker refuses a chain that lists a node twice.
- When two chains share a node, the lower-numbered chain is named first.
- If the host is short of several things, the first of nodes, branches, edges and connected nodes is reported.
- Counting comes before the search, so it answers even with an effort of no attempts.
- An attempt only makes a second start if its first fails or is over the limit. If the second succeeds, the next second start uses the same pieces of the host.
- Pieces are only laid end to end when an attempt's other starts have failed or are over the limit. A repair then regrows the whole of each damaged piece that has no pin.
- Refining stops early if a pass can't get rid of its overlaps, and the best embedding so far is returned.
- A repair answers with the first of these that applies: bad input, impossible, the pins can't hold, found, not found.
- Old chains that are already valid and within the limit come back unchanged, even with no attempts. With no limit, if changing one chain is enough, only one changes.
- If a pinned chain is over the limit, the answer is not found, at once. It isn't "the pins can't hold", since an embedding with longer chains may keep them.
- An unpinned old chain that's over the limit is cut down or regrown, and listed as changed, even if nothing else is wrong with it.
- Where the chains that stay leave no way that's short enough, a repair moves others, as few as it can manage. That may be several where one would have done.
- A repair returns the embedding with the fewest changed chains, then the shortest longest chain, then the fewest nodes, then the earliest.
- With no pins, a repair finds an embedding whenever `find` would with the same limit. With no old chains either, it's the same embedding.
- If the pins have several faults, a flaw in or between the pinned chains is named before a chain that's walled in.
- If two sound chains overlap or miss each other and neither is pinned, either may be the one that changes.
- If no old chain could stay as it is, even with no limit, a repair is just `find`.
- An attempt only moves an undamaged piece if that changes fewer chains than any attempt so far has managed with those pieces in place. A later one that changes as few with longer chains doesn't replace it, because of rule 9.
- A repair may go on past its `candidates`, until that many attempts have succeeded with the undamaged pieces in place, or no fewer chains could have changed.
- If a repair's first attempt fails and nothing is pinned, it also makes a search from nothing, with one candidate. That doesn't count as one of the repair's candidates, and it wins a tie with the later attempts.
- A repair stops early once every changed chain is a single node, and no fewer could have changed.
- A repair doesn't spend shortening rounds or refinements on a chain that has come a long way through open room, so it may be a few nodes longer than it need be.
- Moved chains are put back during the shortening rounds, so with none of those a repair may change more.
