# lattices
This Stet package searches uncertain transcripts. A speech or handwriting recognizer often considers
the right word and then picks another. Give the package the recognizer's lattices, and it finds
phrases that the best guess missed, with a probability for each hit.

A *lattice* is a graph of what may have been said in one document. Each *node* has a position, such
as a time. Each *arc* joins two nodes, and has a weight and either a word or a silence. Each *path*
from the start node to the end node is one possible transcript.

## A first search
Make a project, and add the package to it:

```sh
stet new finder tool empty
cd finder
stet add PATH/TO/THIS/FOLDER search/lattices
```

Save this as src/main.stet. The recognizer's best guess is "newark", but "new york" is still found.

```stet
import search/lattices { Arc, Index, Lattice }

fn main() {
  // Node n is at positions[n], here in milliseconds. An arc with no word is a silence.
  positions = [0, 300, 350, 900]
  arcs = [
    Arc { from: 0, to: 3, word: "newark", weight: :linear(0.6) },
    Arc { from: 0, to: 1, word: "new", weight: :linear(0.4) },
    Arc { from: 1, to: 2, word: none, weight: :linear(1.0) },
    Arc { from: 2, to: 3, word: "york", weight: :linear(1.0) },
  ]

  var index = Index.new()
  index.add("call 17", Lattice.new(positions, arcs, start: 0, end: 3))

  // This prints "call 17: 0-900 ms, 0.40".
  for at in index.search("new york").locations {
    Console.print("{at.document}: {at.span.start}-{at.span.end} ms, {at.probability.to_fixed(2)}")
  }
}
```

Run it with `stet run src/main.stet`, and ship it with `stet release`, which writes out/main. Both
`stet add` and the first release prove parts of this package again, which can take a minute or two.

demo/main.stet is a longer example. From this folder, run it with `stet run demo/main.stet`.

## Searching a recognizer's files
Many recognizers write HTK's Standard Lattice Format (SLF). This program indexes the files in the
folder calls/, saves a pruned copy of each in pruned/, and searches them. It logs and skips any file
that isn't UTF-8 or isn't valid SLF.

```stet
import io
import search/lattices { Index, Lattice }

fn main() {
  var index = Index.new()
  io.make_folders("pruned")
  for name in io.list_names("calls") {
    text = io.read_text("calls/{name}") catch io.Error { reason: :not_utf8, .. } {
      Log.line("skipped {name}: it isn't UTF-8")
      continue
    }

    lattice = Lattice.from_slf(text) catch lattices.SlfProblem(problem) {
      Log.line("skipped {name}: {problem}")  // Such as "line 16: link 4 is given twice".
      continue
    }

    io.save("pruned/{name}", lattice.pruned(beam: 8.0).to_slf())
    index.add(name, lattice)
  }

  for at in index.search("new york").locations {
    Console.print("{at.document}: {at.span.start}-{at.span.end} ms, {at.probability.to_fixed(2)}")
  }
}
```

Before you run it, run `stet needs src/main.stet --fix`, which allows it those two folders. If
calls/one.slf has this text, the program prints `one.slf: 0-900 ms, 0.91`.

```text
N=4 L=5
I=0 t=0
I=1 t=0.3 W=new
I=2 t=0.9 W=york
I=3 t=0.9
J=0 S=2 E=3
J=1 S=0 E=2 W=newark l=-3
J=2 S=0 E=1 l=-1
J=3 S=0 E=1 l=-2
J=4 S=1 E=2
```

## Several spellings
A recognizer that writes one thing in several ways splits a mention's weight between them. Search
for them together, and each place has one hit, with the weight of them all:

```stet
import search/lattices { Arc, Index, Lattice }

fn main() {
  arcs = [
    Arc { from: 0, to: 2, word: "email", weight: :linear(0.35) },
    Arc { from: 0, to: 1, word: "e", weight: :linear(0.25) },
    Arc { from: 1, to: 2, word: "mail", weight: :linear(1.0) },
    Arc { from: 0, to: 2, word: "female", weight: :linear(0.4) },
  ]

  var index = Index.new()
  index.add("call 18", Lattice.new([300, 420, 800], arcs, start: 0, end: 2))

  // This prints "call 18: 300-800 ms, 0.60".
  for at in index.search_any(["email", "e mail"]).locations {
    Console.print("{at.document}: {at.span.start}-{at.span.end} ms, {at.probability.to_fixed(2)}")
  }
}
```

A path that says any of the spellings counts toward a hit, and words from different spellings are
never mixed. Their order doesn't matter, one that's listed twice counts once, and one that's empty
or isn't in a lattice finds nothing there. A hit doesn't say which spelling was heard.

## How far you can trust it
It's proved that a phrase is found only where its words lie along one real path, that every phrase
in the best transcript is found, and that a lattice with a cycle is refused. The values of the
probabilities and counts are only tested, and so is the rule that a hit counts each path once. How
an SLF file's lines become arcs is only tested too. [What's proved](#whats-proved) and
[What's only tested](#whats-only-tested) have the full lists, and [Limits](#limits) says where an
answer may surprise you.

## The calls
| Call | What it gives |
|-|-|
| `Lattice.new(positions, arcs, start, end)` | One document's lattice, or a `Problem` that says what's wrong |
| `Lattice.from_slf(text, options)` | The same from a recognizer's SLF file, or an `SlfProblem`. The options can be left out |
| `lattice.to_slf()` | SLF text, or a `ReservedWord` if the lattice has the word `!NULL` |
| `lattice.words()` | Each word, with its span and the share of the weight that passes through it |
| `lattice.best_transcript()` | The words on the heaviest path |
| `lattice.find(words)`, `lattice.contains(words)` | A phrase's ranked hits in one lattice, or whether it has any |
| `lattice.find_any(spellings)`, `lattice.contains_any(spellings)` | The same for several spellings, each a list of words |
| `lattice.pruned(beam)` | A smaller lattice, with the arcs of the paths whose log weight is within `beam` of the best |
| `index.add(name, lattice)`, `index.get(name)` | Adds a document under a new name, or looks one up |
| `index.search(text)`, `index.search_words(words)` | Ranked `locations`, and `counts`, which has each document's expected number of occurrences |
| `index.search_any(texts)`, `index.search_any_words(spellings)` | The same for several spellings, each a text or a list of words |

## What a hit means
A *reading* is one way that connected arcs say a phrase, with only silences between its words. Its
*span* runs from the start of its first word to the end of its last. `span.overlaps(other)` says
whether two spans overlap, which they don't if they only touch.

Two spans *cover the same place* when they overlap and share at least half of the shorter one's
length. Exactly half is enough. So spans that only touch are separate, and those that end together,
or lie one inside the other, are one place.

The best readings of a phrase mark the places, and each place is a hit with that reading's span. A
reading that covers the same place as none of them marks its own. One that could join several
chooses between the last of them to end before it does and the next, and goes to the one that it
overlaps more. So two hits may overlap a little, as 0–300 and 290–600 do, but they never cover the
same place.

A hit's probability is the share of all the weight on paths that say the phrase there *at least
once*. An expected count includes every occurrence. So if 50% of the weight hears "no" and 30% hears
"no no" in the same place, the hit's probability is 0.8 and the expected count is 1.1.

## Preparing a lattice by hand
- **Weights** multiply along a path, and needn't add up to 1. Write `:linear(p)`, or `:log(x)` for a
  natural logarithm. Combine and scale acoustic and language scores first, since raw acoustic
  scores make nearly every probability 0 or 1.
- **Positions** are Ints in any unit, and can't decrease along an arc. For writing that runs from
  right to left, measure from the right.
- **Words** match exactly, so normalize case and accents in the same way for lattices and phrases.
  Turn markers such as `<eps>`, `<sil>` and `!NULL` into `word: none`.
- **If there are several final nodes,** join each to one end by a silence with its final weight.

## Reading and writing SLF
**Reading.** Positions are the nearest whole milliseconds, and each arc has its link's number, `J`.
A link with no `W` takes the word of the node that it leads to. Unless the header names the `start`
and the `end`, only one node may have no link into it, and only one no link out of it. Every line
has to end with LF or CRLF, and unknown fields are ignored.

A link's score is `acscale` × `a` + `lmscale` × `l` + `prscale` × `r`, plus `wdpenalty` if it has
any word but `!NULL`, even a marker. A missing scale is 1, and a missing term 0. That's a logarithm
to the header's `base`, by default e, and it's then divided by the divisor. To change any of these,
pass options, as in `Lattice.from_slf(text, SlfOptions { lmscale: 20.0 })`:

| Option | By default |
|-|-|
| `acscale`, `lmscale`, `prscale`, `wdpenalty` | The header's |
| `divisor` | The `lmscale` in use, so that acoustic scores don't make every probability 0 or 1 |
| `markers`, the words that are silences, as `!NULL` always is | `<s>`, `</s>`, `<sil>`, `<eps>`, `!SENT_START` and `!SENT_END` |

**Refusals.** An `SlfProblem` has a `reason`, which slf/problem.stet lists, and a `line` if one is
to blame. A problem that `Lattice.new` would give is `:lattice(problem)`, with the text's numbers
for nodes and arcs. Sublattices are refused, and so is a start node whose word isn't a silence. So
are these, which would otherwise give wrong numbers:

| Reason | The text has | The line that's blamed |
|-|-|-|
| `:bad_time_scale` | A header's `tscale` that isn't the number 1 | Its own |
| `:score_on_node(name)` | A node with `a` (`acoustic`), `l` (`language`) or `r` | The node's |
| `:unread_scores` | A link with `p`, `n` or `ngram`, and no link with `a`, `l` or `r` | The first with one of those |
| `:ambiguous_escape(name)` | A value without quotes that has an escaped space or tab, and a `=` anywhere after that | Its own |

A text with no scores at all is accepted. The last rule goes for unknown fields too, since in
`lmname=C:\lm\ lmscale=10` the backslash would swallow the scale. Write a real backslash as `\\`.
For a value such as "a b=c", use quotes, or write the space in octal, as `\040`.

**Writing** takes positions as milliseconds, and gives nodes and arcs new numbers. Each link has one
score, in `l`, and not the recognizer's own. To get the same answers back, read it with
`SlfOptions { markers: [] }`, since otherwise a word such as `<s>` becomes a silence. Leave out any
divisor or penalty, which the scores already include.

## Limits
### Hits
- **Readings that end at one node stay together,** and go where the best of them does, even where a
  shorter one lies outside that hit, or a longer one mostly does.
- **A reading chooses only between the hits on either side of its end,** even if it overlaps another
  more. So moving its end by 1 ms can send it to a different hit.
- **Even a very unlikely reading can mark a place,** and likelier ones may then join it. So a hit's
  span isn't always that of the likeliest reading in it.
- **An arc of almost no weight can split a good hit in two,** and pruning first can join it again.
  With "w" at 0–300 (0.45) and at 100–400 (0.44), there's one hit of 0.89. A path of weight 1e-9
  with "w" at 170–450 turns that into two hits, of 0.45 and 0.44. A beam of 10 gives one again.
- **No silence is too long to step over,** so a phrase's words may be far apart.
- **One reading across a long silence can hide separate mentions inside it.** If the best path has
  "new" at 0–300, a silence, and "york" at 60000–60300, then "new york" has one hit at 0–60300. A
  less likely "new york" at 20000–20600 adds to that hit's expected count, and gets none of its own.
- **A spelling that's part of another is an occurrence of its own.** With "mail" and "e mail", a
  path that says "e mail" adds to the expected count twice, though to a hit's probability only once.
  Leaving out the longer spelling finds the same documents, and counts the mention once.

### Pruning
- **After pruning, probabilities are shares of what's left,** so they can rise.
- **Pruning goes by single paths,** so it can remove a likely word whose weight is spread over many
  arcs. If "x" is on one arc of 0.1, and "w" is on 90 arcs of 0.01 beside it, then "w" has 0.9.
  After a beam of 2, "w" has no hit, and "x" has 1.

### SLF
- **In SLF, a node's time is taken as the end of its word.** If your recognizer gives the time when
  a node's word starts, each word gets the span of the one before it.
- **In SLF, `p`, `n` and `ngram` are ignored if any link has `a`, `l` or `r`.** So if your
  recognizer puts its language scores in `n`, only its other scores count, with no warning.

### Weights and rounding
- **Log weights are added up as floats,** so huge ones would drown the choices around them. A
  lattice is refused with `:huge_weight(arc)` if it's past either of these limits:
  - *Too low:* on every path, the log weights add up to less than -1e11. It names the lowest arc on
    such a path.
  - *Too high:* on some path, the positive log weights alone add up to more than 1e11. It names the
    highest arc on such a path.

  Exactly -1e11 or 1e11 is accepted. A linear weight counts as its logarithm, and an arc of zero
  weight or on no path plays no part. A huge cost that some path avoids is accepted, and its word is
  found with a probability of 0. The exception is log weights whose sum or difference overflows a
  float, such as two of -1e308 in a row, which are refused with `:bad_weight(arc)` even if some path
  avoids them. So write an impossible arc as `:linear(0.0)`.
- **Near those limits, trust about four decimal places of a probability.** Each arc's log weight
  can then be off by 0.000015, and that adds up along a stretch where two paths differ. Four places
  holds for a stretch of ten arcs. At worst, 100 arcs leave three places, and 1,000 leave two. Sums
  that are ten times smaller give about one place more.
- **Only equal floats tie.** A hit that's on every path may have 0.9999999999999998, and so rank
  below another that has 1. Hits too unlikely for a float all tie at 0, so one with a log weight of
  -5000 can rank above one with -800.

### Time and memory
The index is in memory, and isn't saved. Three million arcs in 10,000 documents take about a second
to index and 500 MB. Searching them takes about a millisecond for a typical phrase, and 150 ms for
the commonest word. At worst, searching a document takes time and memory that grow as its arcs times
the phrase's length, or the number of words in all the spellings.

Each document that's searched costs time for the whole list, so 10,000 spellings in 10,000 documents
can take ten seconds, even if the documents are tiny. But beyond its list and its results, a search
only needs the memory to search one document, and a little for each of the others.

On one long document, a long list of spellings can take much memory. A search for 16,000 spellings
on a path of 40,000 words took about 760 MB, and one with half of each took about 200 MB.

Reading SLF takes time and memory in proportion to the text. A million links take under a second.

### Releasing your program
A program that has the line `must terminate` can't be released with this package. Its release
doesn't find the proofs that three of the package's loops end, though the package's own release
does. The line `must only panic explicitly` is different, and the first example above is released
with it.

## What's proved
These are about calls that return, and they assume the claims of Stet's own libraries. A *path* is
a chain of your arcs from start to end, none of whose weights is zero. core/laws.stet has the rules
that span several calls.

The values of probabilities and counts are only tested, and so is the rule that a hit counts each
path once. In the rules about log weights, sums are rounded, as floats are, and turning a linear
weight into a log weight is only tested.

**Making a lattice**
- A lattice that contains a cycle is refused. So is one with no path, a node that doesn't exist, an
  arc that goes backward, an empty word, a weight that's negative, infinite or NaN, or more than
  2^30 nodes or arcs.
- A lattice past either limit on log weights is refused.
- If the problem is `:huge_weight`, the lattice is past a limit and has no other fault listed here.
  The arc that's named is the lowest on a path that's too low, or the highest on one that's too
  high.
- Any other lattice is accepted, provided that its log weights lie within ±1e30.
- `words` returns just the words that are on some path, with their arcs' texts and positions, in
  order of where they end.

**Searching**
- Each hit is the exact span where one path has the phrase's words in order, with only silences
  between them. If any path has them, `find` returns a hit and `contains` is true. If none does,
  they report nothing.
- No two hits cover the same place. The likeliest comes first, and in a tie the one that ends first.
- The best transcript is the words of a path, and no path's log weights add up to more.
- Wherever the best transcript has a phrase, a hit covers the same place.
- Of the readings that end at any one node, at least one has a hit that covers the same place. The
  others may not, so a mention that the best transcript missed can be left without a hit of its own.
- Every probability lies between 0 and 1, and no expected count is negative or NaN. That rests on a
  check below, and on capping sums at 1.

**Several spellings**
- What's above holds for `find_any` and `contains_any` too. Each hit is the exact span where one
  path has the whole of one spelling, and wherever the best transcript has any of them, a hit covers
  the same place.
- A lattice has a hit just when one of the spellings, searched alone, has a hit in it. It may not be
  in the same place: adding a spelling can take away a hit that another has alone.
- `find` and `search_words` give exactly what a list of that one spelling does.
- That the order of the spellings doesn't change the hits, and that a repeat counts once, is only
  tested.

**Pruning**
- A pruned lattice says a phrase only where the original does, and still has each word of the best
  transcript. That those words are still the best, and which other arcs it keeps, are only tested.

**An index**
- `search_words` has one location for each hit that `find` gives in each document, with the same
  span and probability, and no others. So does `search_any_words`, for those of `find_any`.
- A document with hits has one count, which is the sum of their expected counts. No other has one.
- Locations and counts are ranked, highest first. Ties go to the document that's earlier in the
  index, and then to the place that ends first. That a new document goes last is only tested.
- Adding a document changes no other, and fails only if its name is in use.
- `search` and `search_any` split their text into words first, and that step is only tested.

**SLF**
- If a text is accepted, a copy that's cut short is refused, unless it ends at the end of a line and
  still has every node and link line.
- Which other texts are refused, and which arcs a text is read as, are only tested. So the rules
  above start from the arcs that were read, and not from the file.
- Writing is refused just when the lattice has the word `!NULL`. That what's written reads back the
  same is only tested.

**Panics.** No index, sum or conversion in the package's own code can fail, and every loop ends.
That leaves a negative or NaN beam, the checks below, and the libraries that it calls.

## What's checked as it runs
These aren't proved. Only a bug could make one false, and the call would then panic.
- A cycle that a lattice is refused for is really there.
- When a lattice is made or pruned, each arc's share of the weight that reaches its end lies between
  0 and 1. The prover can't follow `exp` and `ln`.
- What's left after pruning is a valid lattice.
- The name of an SLF field, once it's cut out of its line, is still UTF-8.

## What's only tested
Thousands of small random lattices, with linear, log and mixed weights, are compared with a list of
all their paths. That covers:
- The values of probabilities and expected counts, and that each path is counted once.
- Which reading marks each place, and which place the others join. That uses log weights whose ties
  are exact, and compares each hit's span, probability and count.
- Both of those for lists of spellings, which are often repeated or part of one another.
- Which arcs a beam keeps and their proportions, and that the best transcript is the same afterward.
- Which of several tied paths is the best transcript.
- That hits stay the same if the nodes are renumbered, the arcs are shuffled, ignored arcs are
  added, or a beam removes nothing.
- The words, spans and probabilities that SLF text gives, with random scales, orders, names, quotes
  and escapes.
- That a lattice with huge weights, if it's accepted, can be pruned, and that its words'
  probabilities are within 0.0001 of what exact sums give.

Thousands more, pruned or not and with ties or huge weights, are written as SLF and read back, and
have exactly the same words, best transcript and hits.

A small SLF text is written with several units of time, and with its scores in each field that could
hold them. It's refused or read as it was meant, apart from the limit on `p`, `n` and `ngram`.

Other tests cover that a `Problem` names a real fault, that an overflow is reported before a limit,
extreme weights, rounding along long paths, digits whose boundaries shift, and splitting a phrase
into words. test/large.stet checks lattices of up to a million arcs, and test/long_phrases.stet
checks that time grows in proportion to a phrase's length. test/large_slf.stet reads and writes a
million links, and reads texts that are built to be slow, within a time limit.
test/many_spellings.stet searches for up to 100,000 spellings at once, also within a time limit, and
test/search_memory.stet searches an index for long lists within a limit on memory.

slow/readme_examples.sh releases each example above as a project of its own, and slow/any_calls.sh
does that for the table's calls, one at a time and all together. Other mixes of calls aren't tried,
and `must only panic explicitly` is only tried with the first example. The scripts take minutes, so
run them by hand, from this folder.
