# Notes

## Open questions
None.

## What must always hold
1. A phrase is found only when its words lie along one real path, with nothing but silence between
   them. Words from different spellings are never mixed to make a phrase.
2. With no pruning, every phrase in the best transcript has a hit that covers the same place.
3. A hit's probability counts each path once, however often that path says the phrase there, and in
   however many spellings.
4. A document's expected count includes every occurrence on every path, once.
5. No two hits in a document cover the same place, and the likeliest hit comes first.
6. A lattice that contains a cycle is refused.
7. Hits depend only on the paths, and not on how the nodes are numbered or the arcs are listed,
   apart from the rounding of their probabilities.
8. A lattice past either of README.md's limits on log weights is never accepted, and one within both
   is never refused for that reason.
9. A lattice that's accepted can be pruned with any valid beam.
10. A lattice that's written as SLF, and read back with an empty list of markers, has the same
    words, spans, best transcript and hits, apart from arcs' numbers and the rounding of
    probabilities.
11. SLF text that's cut short before the end of its last node or link line is never accepted.
12. Reading SLF takes time and memory in proportion to the text's length, whatever counts its header
    gives, and however many links take their word from one node.
13. A list of one spelling answers exactly as that phrase does alone.
14. A document has a hit for a list of spellings just when one of them, searched alone, has a hit in
    it.
15. The order of the spellings changes no answer, apart from the rounding of probabilities and
    counts.
16. At worst, searching a document takes time and memory that grow as its arcs times the number of
    words in all the spellings. Beyond its list and its results, a search of an index needs only the
    memory to search one document, and a little for each of the others.
17. A separate program can be released, whichever of the package's calls it makes.

## Other rules
- A cycle is refused even if no path could use it.
- A lattice is also refused if it has no path of any weight, an arc to a node that doesn't exist, an
  arc that goes backward, an empty word, a weight that's negative, infinite or NaN, log weights
  whose sum or difference overflows, or more than 2^30 nodes or arcs.
- Any of those problems, or a cycle, is reported in place of `:huge_weight`.
- An arc of zero weight, and one that's on no path from start to end, is checked and then ignored.
- A path too unlikely for a float still gives its hits, with a probability of 0.
- An empty phrase finds nothing, and nor does an empty list of spellings. A spelling that finds
  nothing doesn't affect the others.
- A spelling that's listed twice counts once.
- Occurrences that share words each count, so "very very very" has "very very" twice.
- A span of no length is the same place as one that ends there or runs across it, but only touches
  one that starts there.
- A reading that overlaps equally the two hits that it's choosing between joins the earlier.
- Of equally good readings, the one that ends first marks its place first, and of those that end
  together, the shortest.
- Where paths tie for best, the arc that was listed first wins, working back from the end.
- Pruning never changes the best transcript. A negative or NaN beam is the caller's bug, and panics.

## Other rules for SLF
- A byte order mark is skipped, and so are spaces and tabs at the start of a line, even before `#`.
- A field is known only on its own kind of line, so `t` on a link's line is ignored. `SUBLAT` is
  refused on any line.
- A `tscale` is compared with 1 by its digits, so `10e-1` is accepted and `1.00000000000000000001`
  isn't. It may be repeated, if each is 1.
- A node's score is refused whatever its value, and a link's `a`, `l` or `r` counts as a score even
  if it's 0. `p`, `n` and `ngram` are never decoded, and on a node they're ignored.
- An unknown field has to be `name=value`, with its quotes closed, but its value is never decoded.
  It's ignored even if it's repeated.
- A field is repeated if it's given under both its names, or on two lines of the header.
- Only a double quote at the start of a value opens quotes, and the value has to end where they
  close. A backslash at the end of a line, an escape above `\377` and bytes that aren't UTF-8 are
  refused.
- After an escaped space or tab in a value without quotes, `\=` is refused as `=` is, but `\075` is
  accepted.
- Counts, and the numbers of nodes and links, are whole numbers with no point or exponent.
- A time is rounded from its digits, and not through a float. Half a millisecond goes away from
  zero, and a time whose milliseconds don't fit in an Int is refused.
- `W=` and `W=""` are an empty word, which is refused, and not a silence.
- A number in the header has to be valid even if the caller overrides it, and the caller's numbers
  have to be finite too.
- A score that overflows is refused as a `:bad_weight`, and never taken for a weight of zero.
- If no node could be the start, or none the end, the problem is the cycle that causes that.
- A problem that names an arc gives its link's line. A cycle, a missing node or link, and a choice
  of starts or ends give none.
- Writing leaves out the arcs that were ignored or pruned, so `!NULL` on one of those doesn't stop
  it.
