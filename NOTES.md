# Notes

## Open questions
- **When do hits "cover the same place"?** Joining all that overlap would let one long, unlikely
  reading chain separate mentions into one hit. So the readings on the best paths mark the places,
  and each other reading joins a neighboring place that it overlaps, the larger overlap winning.
  Readings that end at the same node go wherever the best of them does, so a short one can be
  counted in a hit that only the longer one overlaps. That keeps a search from having to list every
  pair of start and end, of which there can be billions.
- **What does pruning do to probabilities?** They become shares of the paths that are left, so a
  pruned lattice is a lattice like any other, and a hit's probability can rise.
- **Should a long silence break a phrase?** The spec gives no limit, so it doesn't.

## What must always hold
1. A phrase is found only when its words lie along one real path, with nothing but silence between
   them.
2. With no pruning, every phrase in the best transcript can be found.
3. A hit's probability counts each path once, however often that path says the phrase there.
4. A document's expected count includes every occurrence on every path, once.
5. No place is reported twice, and the likeliest hit comes first.
6. A lattice that contains a cycle is refused.

## Other rules
- A cycle is refused even if no path could use it.
- A lattice is also refused if it has no path of any weight, an arc to a node that doesn't exist, an
  empty word, a weight that's negative, infinite or NaN, log weights whose sum overflows, or more
  than 2^30 nodes or arcs.
- An arc of zero weight, and one that's on no path from start to end, is ignored.
- A path too unlikely for a float still gives its hits, with a probability of 0.
- An empty phrase finds nothing.
- Occurrences that share words each count, so "very very very" has "very very" twice.
- Spans that only touch are separate places. Spans that end together are the same place.
- Where probabilities or counts are exactly equal, the document that was added first comes first,
  and then the earlier place.
- Where paths tie for best, the arc that was listed first wins, working back from the end.
- Pruning never changes the best transcript. A negative or NaN beam is the caller's bug, and panics.
