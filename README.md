# lattices
A Stet package that searches uncertain transcripts. A speech or handwriting recognizer often
considers the right word and then picks another. Give this its lattices, and it finds phrases that
the best guess missed, with a probability for each hit.

Add it to your project with `stet add PATH/TO/THIS/FOLDER search/lattices`, and then:

```stet
import search/lattices { Arc, Index, Lattice }

fn main() {
  // Node n is at positions[n], here in milliseconds. An arc with no word is a silence.
  positions = [0, 300, 350, 900]
  arcs = [
    Arc { from: 0, to: 3, word: "newark", weight: :linear(0.6) },
    Arc { from: 0, to: 1, word: "new", weight: :linear(0.4) },
    Arc { from: 1, to: 2, word: none, weight: :linear(1.0) },
    Arc { from: 2, to: 3, word: "york", weight: :linear(1.0) },
  ]

  var index = Index.new()
  index.add("call 17", Lattice.new(positions, arcs, start: 0, end: 3))

  // This prints "call 17: 0-900 ms, 0.40".
  for at in index.search("new york").locations {
    Console.print("{at.document}: {at.span.start}-{at.span.end} ms, {at.probability.to_fixed(2)}")
  }
}
```
demo/main.stet is a longer example. Build it with `stet build demo/main.stet -o tmp/demo`.

| Call | What it gives |
|-|-|
| `Lattice.new(positions, arcs, start, end)` | One document's lattice, or a `Problem` that says what's wrong |
| `lattice.words()` | Each word, with its span and the share of the weight that passes through it |
| `lattice.best_transcript()` | The words on the heaviest path |
| `lattice.find(words)`, `lattice.contains(words)` | A phrase's ranked hits in one lattice, or whether it has any |
| `lattice.pruned(beam)` | A smaller lattice, with the arcs of the paths whose log weight is within `beam` of the best |
| `index.add(name, lattice)`, `index.get(name)` | Adds a document under a new name, or looks one up |
| `index.search(text)`, `index.search_words(words)` | Ranked `locations`, and `counts`, which has each document's expected number of occurrences |

## Preparing a lattice
- **Weights** multiply along a path, and needn't add up to 1. Write `:linear(p)`, or `:log(x)` for a
  natural logarithm. Combine and scale acoustic and language scores first, since raw acoustic
  scores make nearly every probability 0 or 1.
- **Positions** are Ints in any unit, and can't decrease along an arc. For writing that runs from
  right to left, measure from the right.
- **Words** match exactly, so normalize case and accents in the same way for lattices and phrases.
  Turn markers such as `<eps>`, `<sil>` and `!NULL` into `word: none`.
- **If there are several final nodes,** join each to one end by a silence with its final weight.

## What a hit means
Two spans *cover the same place* when they overlap and share at least half of the shorter one's
length. Exactly half is enough. So spans that only touch are separate, and those that end together,
or lie one inside the other, are one place.

The best readings of a phrase mark the places, and each place is a hit with that reading's span. A
reading that covers the same place as none of them marks its own, and one that could join two goes
to the one that it overlaps more. So two hits may overlap a little, as 0–300 and 290–600 do, but
they never cover the same place.

A hit's probability is the share of all the weight on paths that say the phrase there *at least
once*. An expected count includes every occurrence. So if 50% of the weight hears "no" and 30% hears
"no no" in the same place, the hit's probability is 0.8 and the expected count is 1.1.

## Limits
- **Readings that end at one node stay together,** and go where the best of them does, even where a
  shorter one lies outside that hit, or a longer one mostly does.
- **After pruning, probabilities are shares of what's left,** so they can rise.
- **No silence is too long to step over,** so a phrase's words may be far apart.

The index is in memory, and isn't saved. Three million arcs in 10,000 documents take about a second
to index and 500 MB. Searching them takes about a millisecond for a typical phrase, and 150 ms for
the commonest word. At worst, time and memory grow as the arcs times the phrase's length.

## What's proved
These are about calls that return. It isn't proved that no call panics.
- A lattice that contains a cycle is refused.
- Each hit and location is the exact span of connected arcs that have the phrase's words in order,
  with only silences between them.
- If a lattice has such arcs, `find` returns a hit, `contains` is true, and `search_words` has a
  location in that document. If it doesn't, they report nothing there.
- No two of the hits that `find` returns cover the same place.
- For each node where the phrase can end, `find` returns a hit that covers the same place as one of
  the readings that end there.
- Adding a document changes no other, and fails only if its name is in use.

The proofs about searching are in terms of the arcs that a Lattice keeps. That those are just the
given arcs that lie on a path from start to end, with their words and positions, is only tested.

## What's only tested
Hundreds of small random lattices are compared with a list of all their paths. That covers the
probabilities and expected counts, that each path is counted once, the best transcript, that each of
its phrases has a hit that covers the same place, ranking and pruning. Other tests cover which
readings mark the places and which place the others join, digits whose boundaries shift, that an
index has the same hits as `find`, splitting a phrase into words, and which lattices are accepted.
test/large.stet checks lattices of up to a million arcs.
