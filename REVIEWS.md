# Reviews

## 2027-01-09, at 4b7b343
**No bug found.** Everything was run through a caller outside the package.

### What I tried
- 218,000 random searches for up to six spellings, against my own list of all the paths. They had
  many ties, shuffled nodes and the extreme Ints as positions, and were run on lattices as made,
  pruned, written and read back, and in an index. Every span, probability and count agreed.
  Shuffling or repeating the spellings changed nothing.
- About 60 odd SLF texts (byte order marks, line endings, quotes, words that look like fields,
  extreme numbers, one text twice), one text cut at every character, and 60,000 damaged copies of
  it. None panicked, no cut copy was accepted, and all that were accepted read back the same.
- Both limits on log weights, and rounding near them, which was within what README.md says.
- A million SLF links, an hour of speech with a silence in every slot, 200,000 tied paths, 10,000
  documents, and up to 100,000 spellings. README.md's three examples run as they say.

### For the owner to decide
These follow the rules as they're written, but could hurt a user. The worst is first, and weights
are linear unless they're called log weights.

1. **Adding a spelling can take away a good hit.** A lattice has "e" at 0–300, then "mail" (0.55)
   or a silence (0.45) up to 600, and a silence up to 5000. Then it has "email" (0.44) up to 5600,
   or a silence (0.56) and "mail" at 5300–5600. Alone, "email" has 0.44 at 5000–5600. With "e mail"
   too, the only hit is 0–600, with a probability of 1, though only 0.55 says it within that span.
   The mention that the best guess missed has no hit. Two limits that you accepted meet here:
   readings that end at one node stay together, and no silence is too long. One phrase can lose a
   mention in the same way. Are they still acceptable, now that spellings affect each other?
2. **A spelling that's part of another doubles the count.** If the only path is "new york city",
   then "new york" and "new york city" give one hit, with an expected count of 2. An index ranks its
   counts by that. This is the open question in NOTES.md, and it applies to a shared start too.
3. **Some SLF gives wrong numbers with no warning.** If links have only `p=0.9` and `p=0.1`, each
   gets 0.5, since unknown fields are ignored. So are `n=` scores and `tscale=0.01`. If node times
   are when words start, "new york" at 500–1200 is reported at 0–800. Should a text with no known
   score, or with a `tscale` other than 1, be refused?
4. **Long lists of spellings are slow,** though within the promised bound. On 3 million arcs in
   10,000 documents, "w1" takes 0.15 s, and 7 s beside 100,000 spellings that no document has.
   10,000 two-word spellings, drawn as often as their words occur, take 32 s. On a single path of
   40,000 words, the 16,000 spellings "xN mr yN" and "mr zN" take 9 s, and half as many words and
   spellings take 2 s.
5. **A huge cost that some path avoids isn't always accepted,** as README.md's limits say it is.
   Beside a path with a log weight of -1, a path of two arcs that each have the lowest float,
   -1.797e308, gets the lattice refused with `:bad_weight`. NOTES.md allows that, as an overflow.

The other limits in README.md that I tried behave as it says: an unlikely reading that marks a
place, a reading's end moved by 1 ms, hits that tie at 0, and probabilities that rise after pruning.

## 2027-01-09, at 22945ac
**One bug found.** No search gave a wrong answer.

### Bug: a program that searches can't be released
- **Input.** Run `stet new app tool`, empty its src/ and test/, and save README.md's first example
  as src/main.stet. There, run `stet add PATH/TO/THIS/FOLDER search/lattices` and `stet release`.
- **Right answer.** It's released as out/main. SPEC.md asks for a package that other programs
  import, and this is README.md's own way to use it. `stet build` works, but isn't for shipping.
- **What it did.** After about a minute it built nothing, and said `release: FAILED: 2 claims aren't
  proved (deps/search.lattices/core/counting.stet:122, deps/search.lattices/core/places.stet:69)`.
  The caller has no claim or `must` line of its own.
- **How far it goes.** All three of README.md's examples fail, and the third names
  core/trellis.stet:338 too. A caller of just `Lattice.new` and `find` fails, but with `words` or
  `contains` in place of `find` it's released. It still fails with `--fresh`, from the archive that
  `stet publish` writes, after `stet prove deps` passes, and with this project's proofs/found/
  copied into the caller. In this project, `stet release` passes, and so does releasing the demo,
  so only a separate project shows it. This was with Stet 55.

### What else I tried
Everything was run through a caller outside the package.
- 10,500 SLF lattices of 20 to 120 nodes, too large to list their paths, against my own model. They
  had random scales, bases, penalties, markers and options, and many had ties. Each was pruned, or
  written and read back, up to three times. Every word, best transcript and hit (214,000) agreed,
  and searches of one index from several tasks gave the same results.
- A phrase planted 240 times in an hour of speech. Each had its exact span, and its probability to
  ten places.
- 900,000 arcs at one position, fans, nested spans, a million words between two nodes, a cycle of
  300,000 nodes, and numbers of ten million digits. Each took under two seconds.
- About 30 more odd SLF texts, the smallest linear weights, and search texts with Unicode spaces.

### For the owner to decide
These follow the rules as they're written. The worst is first, and weights are linear.

1. **An arc of almost no weight can halve a hit.** Three paths have "w" at 0–300 (0.45), "w" at
   100–400 (0.44) and another word (0.11), which gives one hit of 0.89. Add a path of weight 1e-9
   with "w" at 170–450, and there are two hits, 0–300 with 0.45 and 170–450 with 0.44. Both now rank
   below another document's 0.5. README.md says that an unlikely reading can mark a place, but not
   that it can split a good hit, and unpruned lattices have many such arcs.
2. **One long reading can hide several mentions.** "new" is at 0–300 and "york" at 60000–60300 on
   every path. Between them is silence, except that "york" at 300–600, "new" at 20000–20300 and
   "york" at 20300–20600 each have 0.4 against a silence's 0.6. "new york" has one hit, 0–60300
   with 1, and none at 0–600 (0.4) or 20000–20600 (0.16). Unlike the last review's first gap, this
   needs no readings to end at one node, only that no silence is too long.
3. **In SLF, a value that ends in a backslash swallows the next field, with no warning.** With the
   header `lmname=C:\lm\ lmscale=10`, links of `a=-1` and `a=-2` get 0.73 and 0.27, and not 0.525
   and 0.475. `W=\ a=-5` is the word " a=-5", with no score. Scores on nodes' lines are silently
   ignored too, so `a=-1` and `a=-9` there give 0.5 each.
4. **Pruning can remove the likeliest word.** With "x" on one arc of 0.1, and "w" on 90 arcs of 0.01
   beside it, a beam of 2 leaves "w" no hit, though it had 0.9. README.md only warns that
   probabilities can rise.
5. **Long lists of spellings take much memory,** though within the promised bound. The last
   review's 16,000 spellings on one path of 40,000 words take 790 MB. One spelling listed 10,000
   times takes 1.5 GB and 12 s, on 10,000 documents of one arc each.
