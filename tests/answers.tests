// Ways to write out the package's answers, and to compare them.

import lattices { Hit, Lattice, Word }
import ./model { is_close }

// Each word's text, span and probability.
pub fn described_words(words: [Word]) -> List<Text> {
  words.map(word => "{word.text} {word.span.start}-{word.span.end} {word.probability.to_fixed(4)}")
}

// Each hit's span, probability and expected count.
pub fn described(hits: [Hit]) -> List<Text> {
  hits.map(hit => {
    "{hit.span.start}-{hit.span.end} {hit.probability.to_fixed(4)} {hit.expected_count.to_fixed(4)}"
  })
}

// The span and probability of each of a phrase's hits.
pub fn hits_of(lattice: Lattice, phrase: [Text]) -> List<Text> {
  lattice.find(phrase).map(hit => "{hit.span.start}-{hit.span.end} {hit.probability.to_fixed(4)}")
}

// The hits may be in any order, since rounding can decide how two are ranked.
pub fn check_same(take hits: List<Hit>, take expected: List<Hit>) {
  hits.sort_by(hit => hit.span.end)
  expected.sort_by(hit => hit.span.end)
  expect hits.map(hit => hit.span) == expected.map(hit => hit.span)
  for i, hit in hits {
    expect is_close(hit.probability, expected[i].probability)
    expect is_close(hit.expected_count, expected[i].expected_count)
  }
}
