# Notes

## Open questions
None.

## What must always hold
1. A phrase is found only when its words lie along one real path, with nothing but silence between
   them.
2. With no pruning, every phrase in the best transcript has a hit that covers the same place.
3. A hit's probability counts each path once, however often that path says the phrase there.
4. A document's expected count includes every occurrence on every path, once.
5. No two hits in a document cover the same place, and the likeliest hit comes first.
6. A lattice that contains a cycle is refused.
7. Hits depend only on the paths, and not on how the nodes are numbered or the arcs are listed,
   apart from the rounding of their probabilities.

## Other rules
- A cycle is refused even if no path could use it.
- A lattice is also refused if it has no path of any weight, an arc to a node that doesn't exist, an
  empty word, a weight that's negative, infinite or NaN, log weights whose sum or difference
  overflows, or more than 2^30 nodes or arcs.
- An arc of zero weight, and one that's on no path from start to end, is ignored.
- A path too unlikely for a float still gives its hits, with a probability of 0.
- An empty phrase finds nothing.
- Occurrences that share words each count, so "very very very" has "very very" twice.
- A span of no length is the same place as one that ends there or runs across it, but only touches
  one that starts there.
- A reading that covers the same place as several hits chooses between the last of them to end
  before it does and the next. It joins the one that it overlaps more, or in a tie the earlier.
- Of equally good readings, the one that ends first marks its place first, and of those that end
  together, the shortest.
- Where paths tie for best, the arc that was listed first wins, working back from the end.
- Pruning never changes the best transcript. A negative or NaN beam is the caller's bug, and panics.
