# Notes

## Open questions
- **When do hits "cover the same place"?** Joining all that overlap would let one long, unlikely
  reading chain separate mentions into one hit. So the readings on the best paths mark the places,
  and each other reading joins a place that it overlaps.
- **What does pruning do to probabilities?** They become shares of the paths that are left, so a
  pruned lattice is a lattice like any other, and a hit's probability can rise.

## What must always hold
1. A phrase is found only when its words lie along one real path, with nothing but silence between
   them.
2. With no pruning, every phrase in the best transcript can be found.
3. A hit's probability counts each path once, however often that path says the phrase there.
4. A document's expected count includes every occurrence on every path, once.
5. No place is reported twice, and the likeliest hit comes first.
6. A lattice that contains a cycle is refused.
