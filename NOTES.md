# Notes

## Open questions
None.

## What must always hold
1. A phrase is found only when its words lie along one real path, with nothing but silence between
   them. Words from different spellings are never mixed to make a phrase.
2. With no pruning, every phrase in the best transcript has a hit that covers the same place.
3. A hit's probability counts each path once, however often that path says the phrase there, and in
   however many spellings. A document's expected count has every occurrence on every path, once.
4. No two hits in a document cover the same place, and the likeliest hit comes first.
5. A list of one spelling answers exactly as that phrase does alone. A document has a hit for a
   longer list just when one of its spellings, searched alone, has a hit there.
6. Hits don't depend on how the nodes are numbered, or on the order of the arcs or the spellings,
   apart from the rounding of probabilities and counts.
7. A lattice that contains a cycle is refused, even if no path could use the cycle.
8. A lattice past either of README.md's limits on log weights is never accepted, and one within both
   is never refused for that reason.
9. A lattice that's accepted can be pruned with any valid beam, which never changes its best
   transcript.
10. A lattice that's written as SLF, and read back with an empty list of markers, has the same
    words, spans, best transcript and hits, apart from arcs' numbers and the rounding of
    probabilities.
11. SLF text that's cut short before the end of its last node or link line is never accepted.
12. Reading SLF takes time and memory in proportion to the text's length, whatever counts its header
    gives, and however many links take their word from one node.
13. At worst, searching a document takes time and memory that grow as its arcs times the number of
    words in all the spellings. Beyond its list and its results, a search of an index needs only the
    memory to search one document, and a little for each of the others.
14. A separate program can be released, whichever of the package's calls it makes, unless it has the
    line `must terminate`.

## Other rules
- An arc of zero weight, or on no path from start to end, is checked before it's ignored.
- An empty phrase finds nothing, and nor does an empty list of spellings.
- Occurrences that share words each count, so "very very very" has "very very" twice.
- A span of no length overlaps one that ends there or runs across it, and is the same place. It only
  touches one that starts there.
- Of equally good readings, the one that ends first marks its place first, and of those that end
  together, the shortest. A reading that overlaps equally the two hits that it's choosing between
  joins the earlier.
- Where paths tie for best, the arc that was listed first wins, working back from the end.

## Other rules for SLF
- A byte order mark is skipped, and so are spaces and tabs at the start of a line, even before `#`.
- A field is known only on its own kind of line, so `t` on a link's line is ignored, as are `p`, `n`
  and `ngram` on a node's. But `SUBLAT` is refused on any line.
- A known field can't be repeated, as it is if it's given under both its names, or on two lines of
  the header. The exception is `tscale`, if each is 1.
- An unknown field, or `p`, `n` or `ngram`, may be repeated. It has to be `name=value`, with its
  quotes closed, but its value is never decoded.
- A `tscale` is compared with 1 by its digits, so `10e-1` is accepted and `1.00000000000000000001`
  isn't.
- An `a`, `l` or `r` counts as a score even if it's 0, on a node or on a link.
- Only a double quote at the start of a value opens quotes, and the value has to end where they
  close. A backslash at the end of a line, an escape above `\377` and escapes that don't give UTF-8
  are refused.
- After an escaped space or tab in a value without quotes, `\=` is refused as `=` is, but `\075` is
  accepted.
- Counts, and the numbers of nodes and links, are whole numbers with no point or exponent.
- A time is rounded from its digits, and not through a float. Half a millisecond goes away from
  zero, and a time whose milliseconds don't fit in an Int is refused.
- `W=` and `W=""` are an empty word, which is refused, and not a silence.
- A number in the header has to be valid even if the caller overrides it, and the caller's numbers
  have to be finite too.
- A score that overflows is refused as a `:bad_weight`, and never taken for a weight of zero.
- If no node could be the start, or none the end, the problem is the cycle that causes that.
- A problem that names an arc gives its link's line. A cycle, a missing node or link, and a choice
  of starts or ends give none.
- Writing leaves out the arcs that were ignored or pruned, so `!NULL` on one of those doesn't stop
  it.
