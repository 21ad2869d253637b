// What it means for a lattice to have a phrase, and for spans to cover the same place. The claims
// are written in these terms, and none of this is compiled.

import ./span { Span }
import ./trellis { Link, Trellis }

// Whether connected links lead from one node to the other, starting with the phrase's first word
// and ending with word number `count`, with only silences between the words.
pub spec fn reads(trellis: Trellis, phrase: [Text], count: Int, from: u32, to: u32) -> Bool {
  decreases count

  if not 1 <= count <= phrase.size { return false }
  word = trellis.vocabulary.position(phrase[count - 1]) else return false
  if count == 1 {
    any link in trellis.links { link.from == from and link.to == to and has_word(link, word) }
  } else {
    any middle: u32 {
      reads(trellis, phrase, count - 1, from, middle) and says_next(trellis.links, middle, word, to)
    }
  }
}

// Whether they have all the words of one of the spellings.
pub spec fn reads_any(trellis: Trellis, spellings: [List<Text>], from: u32, to: u32) -> Bool {
  any phrase in spellings { reads(trellis, phrase, phrase.size, from, to) }
}

// Whether a reading of the whole phrase has exactly this span.
pub spec fn reads_at(trellis: Trellis, phrase: [Text], span: Span) -> Bool {
  any from: u32 {
    any to: u32 {
      reads(trellis, phrase, phrase.size, from, to)
        and trellis.positions.get(from) == span.start
        and trellis.positions.get(to) == span.end
    }
  }
}

// Whether any number of silences and then the word lead from one node to the other.
pub spec fn says_next(links: [Link], from: u32, word: Int, to: u32) -> Bool {
  any link in links {
    link.to == to and has_word(link, word) and is_silent(links, from, link.from)
  }
}

pub spec fn is_silent(links: [Link], from: u32, to: u32) -> Bool {
  decreases to

  from == to or any link in links {
    link.to == to and link.word is none and is_silent(links, from, link.from)
  }
}

// Like `reads`, but along links that have no shortfall, as the best path's are.
pub spec fn reads_best(trellis: Trellis, phrase: [Text], count: Int, from: u32, to: u32) -> Bool {
  decreases count

  if not 1 <= count <= phrase.size { return false }
  word = trellis.vocabulary.position(phrase[count - 1]) else return false
  if count == 1 {
    any link in trellis.links {
      link.from == from and link.to == to and has_word(link, word) and link.shortfall == 0.0
    }
  } else {
    any middle: u32 {
      reads_best(trellis, phrase, count - 1, from, middle)
        and says_next_best(trellis.links, middle, word, to)
    }
  }
}

pub spec fn says_next_best(links: [Link], from: u32, word: Int, to: u32) -> Bool {
  any link in links {
    link.to == to
      and has_word(link, word)
      and link.shortfall == 0.0
      and is_best_silence(links, from, link.from)
  }
}

pub spec fn is_best_silence(links: [Link], from: u32, to: u32) -> Bool {
  decreases to

  from == to or any link in links {
    link.to == to
      and link.word is none
      and link.shortfall == 0.0
      and is_best_silence(links, from, link.from)
  }
}

pub spec fn has_word(link: Link, word: Int) -> Bool { link.word is some(own) and own == word }

// Spans cover the same place if they end together, or if they do more than touch and share at least
// half of the shorter one's length.
pub spec fn is_same_place(a: Span, b: Span) -> Bool {
  in_common = min(a.end, b.end) - max(a.start, b.start)
  shorter = min(a.end - a.start, b.end - b.start)
  a.end == b.end or (a.start < b.end and b.start < a.end and 2 * in_common >= shorter)
}

// A phrase has no reading unless all of its words are in the vocabulary.
pub proof fn needs_every_word(trellis: Trellis, phrase: [Text], count: Int) {
  decreases count

  claim every from: u32 {
    every to: u32 {
      if reads(trellis, phrase, count, from, to) {
        1 <= count <= phrase.size and every i in 0..count { trellis.vocabulary.has(phrase[i]) }
      }
    }
  }

  if count > 1 { needs_every_word(trellis, phrase, count - 1) }
}

pub proof fn best_is_read(trellis: Trellis, phrase: [Text], count: Int) {
  decreases count

  claim every from: u32 {
    every to: u32 {
      if reads_best(trellis, phrase, count, from, to) { reads(trellis, phrase, count, from, to) }
    }
  }

  prove every from: u32 {
    every to: u32 {
      if is_best_silence(trellis.links, from, to) { is_silent(trellis.links, from, to) }
    }
  } by {
    best_silence_is_silent(trellis.links, from, to)
  }

  if count > 1 { best_is_read(trellis, phrase, count - 1) }
}

proof fn best_silence_is_silent(links: [Link], from: u32, to: u32) {
  decreases to

  claim if is_best_silence(links, from, to) { is_silent(links, from, to) }

  last = links.first_where(
    link => link.to == to and link.word is none and is_best_silence(links, from, link.from)
  )
  if last is some(link) { best_silence_is_silent(links, from, link.from) }
}
