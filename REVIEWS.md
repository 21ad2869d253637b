# Reviews

## 2027-01-09, at 4b7b343
**No bug found.** Everything was run through a caller outside the package.

### What I tried
- 218,000 random searches for up to six spellings, against my own list of all the paths. They had
  many ties, shuffled nodes and the extreme Ints as positions, and were run on lattices as made,
  pruned, written and read back, and in an index. Every span, probability and count agreed.
  Shuffling or repeating the spellings changed nothing.
- About 60 odd SLF texts (byte order marks, line endings, quotes, words that look like fields,
  extreme numbers, one text twice), one text cut at every character, and 60,000 damaged copies of
  it. None panicked, no cut copy was accepted, and all that were accepted read back the same.
- Both limits on log weights, and rounding near them, which was within what README.md says.
- A million SLF links, an hour of speech with a silence in every slot, 200,000 tied paths, 10,000
  documents, and up to 100,000 spellings. README.md's three examples run as they say.

### For the owner to decide
These follow the rules as they're written, but could hurt a user. The worst is first, and weights
are linear unless they're called log weights.

1. **Adding a spelling can take away a good hit.** A lattice has "e" at 0–300, then "mail" (0.55)
   or a silence (0.45) up to 600, and a silence up to 5000. Then it has "email" (0.44) up to 5600,
   or a silence (0.56) and "mail" at 5300–5600. Alone, "email" has 0.44 at 5000–5600. With "e mail"
   too, the only hit is 0–600, with a probability of 1, though only 0.55 says it within that span.
   The mention that the best guess missed has no hit. Two limits that you accepted meet here:
   readings that end at one node stay together, and no silence is too long. One phrase can lose a
   mention in the same way. Are they still acceptable, now that spellings affect each other?
2. **A spelling that's part of another doubles the count.** If the only path is "new york city",
   then "new york" and "new york city" give one hit, with an expected count of 2. An index ranks its
   counts by that. This is the open question in NOTES.md, and it applies to a shared start too.
3. **Some SLF gives wrong numbers with no warning.** If links have only `p=0.9` and `p=0.1`, each
   gets 0.5, since unknown fields are ignored. So are `n=` scores and `tscale=0.01`. If node times
   are when words start, "new york" at 500–1200 is reported at 0–800. Should a text with no known
   score, or with a `tscale` other than 1, be refused?
4. **Long lists of spellings are slow,** though within the promised bound. On 3 million arcs in
   10,000 documents, "w1" takes 0.15 s, and 7 s beside 100,000 spellings that no document has.
   10,000 two-word spellings, drawn as often as their words occur, take 32 s. On a single path of
   40,000 words, the 16,000 spellings "xN mr yN" and "mr zN" take 9 s, and half as many words and
   spellings take 2 s.
5. **A huge cost that some path avoids isn't always accepted,** as README.md's limits say it is.
   Beside a path with a log weight of -1, a path of two arcs that each have the lowest float,
   -1.797e308, gets the lattice refused with `:bad_weight`. NOTES.md allows that, as an overflow.

The other limits in README.md that I tried behave as it says: an unlikely reading that marks a
place, a reading's end moved by 1 ms, hits that tie at 0, and probabilities that rise after pruning.
