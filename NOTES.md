# Notes

## Open questions
None.

## What must always hold
1. A phrase is found only when its words lie along one real path, with nothing but silence between
   them.
2. With no pruning, every phrase in the best transcript has a hit that covers the same place.
3. A hit's probability counts each path once, however often that path says the phrase there.
4. A document's expected count includes every occurrence on every path, once.
5. No two hits in a document cover the same place, and the likeliest hit comes first.
6. A lattice that contains a cycle is refused.
7. Hits depend only on the paths, and not on how the nodes are numbered or the arcs are listed,
   apart from the rounding of their probabilities.
8. A lattice past either of README.md's limits on log weights is never accepted, and one within both
   is never refused for that reason.
9. A lattice that's accepted can be pruned with any valid beam.

## Other rules
- A cycle is refused even if no path could use it.
- A lattice is also refused if it has no path of any weight, an arc to a node that doesn't exist, an
  arc that goes backward, an empty word, a weight that's negative, infinite or NaN, log weights
  whose sum or difference overflows, or more than 2^30 nodes or arcs.
- Any of those problems, or a cycle, is reported in place of `:huge_weight`.
- An arc of zero weight, and one that's on no path from start to end, is checked and then ignored.
- A path too unlikely for a float still gives its hits, with a probability of 0.
- An empty phrase finds nothing.
- Occurrences that share words each count, so "very very very" has "very very" twice.
- A span of no length is the same place as one that ends there or runs across it, but only touches
  one that starts there.
- A reading that overlaps equally the two hits that it's choosing between joins the earlier.
- Of equally good readings, the one that ends first marks its place first, and of those that end
  together, the shortest.
- Where paths tie for best, the arc that was listed first wins, working back from the end.
- Pruning never changes the best transcript. A negative or NaN beam is the caller's bug, and panics.
