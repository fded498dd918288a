# Notes

## Open questions about the spec
There are none.

## Rules that must always hold
These hold with or without a limit. They hold for a repair too, apart from rule 8, which is about a search from nothing.
1. Every node of my design gets a chain, and each chain is in one connected piece.
2. No host node is in two chains, and no chain has a node that I said was unusable.
3. Every edge that I wanted is served by an edge that the host really has, between the right two chains.
4. The checker accepts every embedding that keeps rules 1 to 3, and nothing else, whoever made it.
5. I'm told "impossible" only when no embedding exists. A search that gives up says just that.
6. The same graphs, with their edges listed in the same order, and the same random numbers, effort and limit give me the same answer, and the search always ends. A repair also needs the same old chains and pins.
7. When my input, my embedding or my pins are refused, the fault that I'm told of is really there, at the place that's named.
8. If a design that's in one piece is found in the host's largest piece alone, it's also found with smaller pieces beside that, from the same random numbers.
9. With the same problem and random numbers, raising `candidates` or `attempts` never gives me a worse embedding, and never loses one. A repair is judged first by how many chains changed.
10. `candidates` never changes whether I'm told found, impossible or not found.
11. A pinned chain comes back with exactly the nodes that I gave it.
12. Every chain that isn't listed as changed has exactly the nodes that I gave it, and every listed one differs.
13. I'm told that my pins can't hold only when no embedding keeps them.
14. When I give a limit, no chain that comes back is longer than it.
15. If dropping spare nodes is sure to bring my valid chains within the limit, a repair is found, and only the long ones change. That takes one attempt, and no pin on them.
16. Pinning the undamaged pieces myself never gives me a repair with fewer changed chains, from the same random numbers.

## Other rules that a user would notice
- An edge or an unusable node that's listed twice counts once, and a host edge from a node to itself is ignored. Each listing of a wanted edge still gets a link, and those may be the same host edge.
- A design with no nodes fits any host.
- The checker accepts a link's ends in either order, and refuses a chain that lists a node twice.
- When two chains share a node, the lower-numbered one is named first. A flaw in or between pinned chains is named before a chain that's walled in. Of several shortages, the first of nodes, branches, edges and connected nodes is reported.
- An attempt only tries other pieces of the host, and then lays the design's pieces end to end, if its earlier starts failed or were over the limit. Host pieces that worked are the next to be tried again. To lay pieces end to end, a repair regrows the whole of each damaged piece that has no pin.
- Refining stops early if a pass can't get rid of its overlaps, and the best embedding so far is kept.
- If two sound chains overlap or miss each other and neither is pinned, either may be the one that changes.
- If no old chain could stay as it is, even with no limit, a repair is just `find`. Otherwise, if its first attempt fails and nothing is pinned, it also makes a search from nothing, with one candidate. That doesn't count as one of the repair's candidates, and it wins a tie with the later attempts.
- An attempt only moves an undamaged piece if that changes fewer chains than any attempt so far has managed with those pieces in place. A later one that changes as few with longer chains doesn't replace it, because of rule 9.
- A repair goes on past its `candidates` until that many attempts have succeeded with the undamaged pieces in place, unless no fewer chains could have changed. It stops early if no fewer could have, and every changed chain is a single node.
