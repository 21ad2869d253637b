// The terms of the claims about a lattice. None of this is compiled.

part of lattices

// Whether connected arcs have the phrase's words, with only silences between them.
pub spec fn Lattice.says(self, phrase: [Text]) -> Bool {
  any from: u32 {
    any to: u32 { reads(@trellis, phrase, phrase.size, from, to) }
  }
}

// The same, where the first word starts at the span's start and the last ends at its end.
pub spec fn Lattice.says_at(self, phrase: [Text], span: Span) -> Bool {
  reads_at(@trellis, phrase, span)
}

pub spec fn Lattice.says_any(self, spellings: [List<Text>]) -> Bool {
  any phrase in spellings { @says(phrase) }
}

pub spec fn Lattice.says_any_at(self, spellings: [List<Text>], span: Span) -> Bool {
  any phrase in spellings { @says_at(phrase, span) }
}

// Whether some reading that ends at a node covers the same place as the span.
spec fn Lattice.says_around(self, phrase: [Text], span: Span, to: u32) -> Bool {
  any from: u32 {
    reads(@trellis, phrase, phrase.size, from, to)
      and @trellis.positions.get(from) is some(start)
      and @trellis.positions.get(to) is some(end)
      and start <= end
      and is_same_place(span, Span { start, end })
  }
}

spec fn Lattice.says_any_around(self, spellings: [List<Text>], span: Span, to: u32) -> Bool {
  any phrase in spellings { @says_around(phrase, span, to) }
}

// Whether a path with no shortfall says the phrase with this span.
spec fn Lattice.says_best_at(self, phrase: [Text], span: Span) -> Bool {
  opaque

  any from: u32 {
    any to: u32 {
      is_best_reading(@trellis, phrase, phrase.size, from, to, span.start, span.end)
    }
  }
}

spec fn is_best_reading(
  trellis: Trellis,
  phrase: [Text],
  count: Int,
  from: u32,
  to: u32,
  start: Int,
  end: Int,
) -> Bool {
  reads_best(trellis, phrase, count, from, to)
    and trellis.shortfalls.get(to) == 0.0
    and trellis.positions.get(from) == start
    and trellis.positions.get(to) == end
}

spec fn ranks_above(a: Hit, b: Hit) -> Bool {
  a.probability > b.probability or (a.probability == b.probability and a.span.end < b.span.end)
}

spec fn is_word_on(word: Word, trellis: Trellis, link: Link) -> Bool {
  word.arc == link.arc
    and link.word is some(own)
    and trellis.vocabulary.position(word.text) == Int(own)
    and trellis.positions.get(link.from) == word.span.start
    and trellis.positions.get(link.to) == word.span.end
}

// Whether there's a word for each of the path's links that isn't a silence, in order, and no other.
spec fn are_words_on(words: [Word], trellis: Trellis, path: [u32]) -> Bool {
  decreases path.size

  last = path.last() else return words.size == 0
  link = trellis.links.get(last) else return false
  earlier = path[..path.size - 1]
  if link.word is none { return are_words_on(words, trellis, earlier) }
  word = words.last() else return false
  is_word_on(word, trellis, link) and are_words_on(words[..words.size - 1], trellis, earlier)
}

spec fn Lattice.is_best_transcript(self, words: [Word], path: [u32]) -> Bool {
  @trellis.is_best_way(path, 0, @trellis.positions.size - 1) and are_words_on(words, @trellis, path)
}
