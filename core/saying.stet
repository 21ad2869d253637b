// What it means for the caller's arcs to say a phrase, and the proof that a trellis made from them
// has just the same readings. None of this is compiled.

import ./input { Arc, has_weight }
import ./meaning { has_word, is_silent, reads, reads_at }
import ./span { Span }
import ./trellis { Trellis }
import ./walks { Walk, arc_leads, is_arc_on_path, is_walk, leads, leads_on, walk_leads }

// Whether some path from start to end has the phrase's words in a row, with only silences between
// them, where the first word starts at the span's start and the last ends at its end.
pub spec fn is_said(
  positions: [Int],
  arcs: [Arc],
  start: Int,
  end: Int,
  phrase: [Text],
  span: Span,
) -> Bool {
  any from in 0..positions.size {
    any to in 0..positions.size {
      leads(arcs, start, from)
        and spells(arcs, phrase, from, to)
        and leads(arcs, to, end)
        and positions[from] == span.start
        and positions[to] == span.end
    }
  }
}

// Whether a walk between the nodes has just these words, and no silence at either end.
spec fn spells(arcs: [Arc], words: [Text], from: Int, to: Int) -> Bool {
  opaque

  any walk: Walk {
    begins(arcs, walk.steps, words, from, to) and ends_with_word(arcs, walk.steps)
  }
}

spec fn begins(arcs: [Arc], steps: [Int], words: [Text], from: Int, to: Int) -> Bool {
  is_walk(arcs, steps, from, to)
    and steps.size > 0
    and word_of(arcs, steps[0]) is not none
    and words_on(arcs, steps) == words
}

spec fn ends_with_word(arcs: [Arc], steps: [Int]) -> Bool {
  steps.last() is some(last) and word_of(arcs, last) is not none
}

spec fn words_on(arcs: [Arc], steps: [Int]) -> [Text] {
  last = steps.last() else return []
  before = words_on(arcs, steps[..steps.size - 1])
  if word_of(arcs, last) is some(word) { before + [word] } else { before }
}

spec fn word_of(arcs: [Arc], step: Int) -> Text? { arcs.get(step)?.word }

// The rest is the proof.

// The caller's lattice, and a trellis whose node n is the caller's `nodes[n]`.
pub spec data Copied {
  positions: List<Int>,
  arcs: List<Arc>,
  start: Int,
  end: Int,
  trellis: Trellis,
  nodes: List<u32>,
}

pub spec fn Copied.is_faithful(self) -> Bool {
  @trellis.is_made_from(@nodes, @positions, @arcs, @start, @end)
}

pub spec fn Copied.has_same_shape(self) -> Bool {
  @trellis.has_shape_of(@nodes, @positions, @arcs, @start, @end)
}

// A trellis has a reading with a span just if a path of the caller's says the phrase there.
pub proof fn says_the_same(copied: Copied, phrase: [Text], span: Span) {
  require copied.is_faithful()

  claim reads_at(copied.trellis, phrase, span)
    == is_said(copied.positions, copied.arcs, copied.start, copied.end, phrase, span)

  Copied { positions, arcs, start, end, trellis, nodes } = copied
  prove phrase[..phrase.size] == phrase
  prove every from: u32 {
    every to: u32 {
      if reads(trellis, phrase, phrase.size, from, to) {
        from < nodes.size and to < nodes.size and spells(arcs, phrase, nodes[from], nodes[to])
      }
    }
  } by {
    reading_is_spelled(copied, phrase, phrase.size, from, to)
  }

  prove every from in 0..nodes.size {
    every to in 0..nodes.size {
      every walk: Walk {
        if begins(arcs, walk.steps, phrase, nodes[from], nodes[to])
            and ends_with_word(arcs, walk.steps) {
          reads(trellis, phrase, phrase.size, u32(from), u32(to))
        }
      }
    }
  } by {
    walk_is_read(copied, walk.steps, phrase, phrase.size, u32(from), u32(to))
  }

  prove every from in 0..positions.size {
    every to in 0..positions.size {
      if leads(arcs, start, from) and spells(arcs, phrase, from, to) and leads(arcs, to, end) {
        leads(arcs, from, end) and leads(arcs, start, to)
      }
    }
  } by {
    prove leads(arcs, from, to)
    leads_on(arcs, from, to, end)
    leads_on(arcs, start, from, to)
  }
}

// Whether a walk between the nodes has just these words, and then any number of silences.
spec fn trails(arcs: [Arc], words: [Text], from: Int, to: Int) -> Bool {
  opaque

  any walk: Walk { begins(arcs, walk.steps, words, from, to) }
}

proof fn walk_spells(arcs: [Arc], walk: Walk, words: [Text], from: Int, to: Int) {
  require begins(arcs, walk.steps, words, from, to)

  claim trails(arcs, words, from, to)
  claim if ends_with_word(arcs, walk.steps) { spells(arcs, words, from, to) }
}

proof fn takes_one_more(arcs: [Arc], words: [Text], from: Int, step: Int) {
  require 0 <= step < arcs.size, has_weight(arcs[step]), trails(arcs, words, from, arcs[step].from)

  claim goes_on(arcs, words, from, arcs[step])

  prove every walk: Walk {
    if begins(arcs, walk.steps, words, from, arcs[step].from) {
      goes_on(arcs, words, from, arcs[step])
    }
  } by {
    longer = Walk { steps: walk.steps + [step] }
    prove longer.steps[..walk.steps.size] == walk.steps
    walk_spells(arcs, longer, words_on(arcs, longer.steps), from, arcs[step].to)
  }
}

spec fn goes_on(arcs: [Arc], words: [Text], from: Int, arc: Arc) -> Bool {
  if arc.word is some(word) {
    spells(arcs, words + [word], from, arc.to)
  } else {
    trails(arcs, words, from, arc.to)
  }
}

proof fn silence_trails(copied: Copied, words: [Text], from: Int, middle: u32, to: u32) {
  require copied.is_faithful(), middle < copied.nodes.size, to < copied.nodes.size
  require trails(copied.arcs, words, from, copied.nodes[middle])
  require is_silent(copied.trellis.links, middle, to)

  decreases to

  claim trails(copied.arcs, words, from, copied.nodes[to])

  links = copied.trellis.links
  last = links.first_where(
    link => link.to == to and link.word is none and is_silent(links, middle, link.from)
  )
  if last is some(link) {
    silence_trails(copied, words, from, middle, link.from)
    takes_one_more(copied.arcs, words, from, link.arc)
  }
}

proof fn reading_is_spelled(copied: Copied, phrase: [Text], count: Int, from: u32, to: u32) {
  require copied.is_faithful(), reads(copied.trellis, phrase, count, from, to)

  decreases count

  claim 1 <= count <= phrase.size, from < copied.nodes.size, to < copied.nodes.size
  claim spells(copied.arcs, phrase[..count], copied.nodes[from], copied.nodes[to])

  Copied { arcs, trellis, nodes, .. } = copied
  word = trellis.vocabulary.position(phrase[count - 1]) else return
  if count == 1 {
    if trellis.links.first_where(
      link => link.from == from and link.to == to and has_word(link, word)
    ) is some(link) {
      // The link's arc is a walk by itself.
      walk_spells(arcs, Walk { steps: [Int(link.arc)] }, phrase[..1], nodes[from], nodes[to])
    }
  } else {
    prove every middle: u32 {
      every link in trellis.links {
        if reads(trellis, phrase, count - 1, from, middle)
            and link.to == to
            and has_word(link, word)
            and is_silent(trellis.links, middle, link.from) {
          from < nodes.size and spells(arcs, phrase[..count], nodes[from], nodes[to])
        }
      }
    } by {
      reading_is_spelled(copied, phrase, count - 1, from, middle)
      silence_trails(copied, phrase[..count - 1], nodes[from], middle, link.from)
      takes_one_more(arcs, phrase[..count - 1], nodes[from], link.arc)
    }
  }
}

proof fn walk_is_read(
  copied: Copied,
  steps: [Int],
  phrase: [Text],
  count: Int,
  from: u32,
  to: u32,
) {
  require copied.is_faithful(), from < copied.nodes.size, to < copied.nodes.size
  require 0 <= count <= phrase.size
  require begins(copied.arcs, steps, phrase[..count], copied.nodes[from], copied.nodes[to])

  decreases steps.size

  claim if ends_with_word(copied.arcs, steps) { reads(copied.trellis, phrase, count, from, to) }
  claim any middle: u32 {
    reads(copied.trellis, phrase, count, from, middle)
      and is_silent(copied.trellis.links, middle, to)
  }

  Copied { arcs, trellis, .. } = copied
  (earlier, last) = (steps[..steps.size - 1], steps[steps.size - 1])
  last_step_has_link(copied, steps, from, to)
  link = trellis.links.first_where(link => link.arc == last) else return
  prove link.to == to
  if link.word is some(word) {
    prove phrase[..count] == words_on(arcs, earlier) + [trellis.vocabulary.key_at(word)]
    prove words_on(arcs, earlier) == phrase[..count - 1]
    if earlier.size > 0 {
      walk_is_read(copied, earlier, phrase, count - 1, from, link.from)
    }

    prove reads(trellis, phrase, count, from, to)
  } else {
    walk_is_read(copied, earlier, phrase, count, from, link.from)
  }
}

// A walk between two of a trellis's nodes is part of a path, so its arcs have links.
pub proof fn last_step_has_link(copied: Copied, steps: [Int], from: Int, to: Int) {
  require copied.has_same_shape(), 0 <= from < copied.nodes.size, 0 <= to < copied.nodes.size
  require steps.size > 0, is_walk(copied.arcs, steps, copied.nodes[from], copied.nodes[to])

  claim any link in copied.trellis.links { link.arc == steps[steps.size - 1] }

  Copied { arcs, start, end, nodes, .. } = copied
  (earlier, last) = (steps[..steps.size - 1], steps[steps.size - 1])
  walk_leads(arcs, Walk { steps: earlier }, nodes[from], arcs[last].from)
  leads_on(arcs, start, nodes[from], arcs[last].from)
  arc_leads(arcs, last)
  leads_on(arcs, arcs[last].from, nodes[to], end)
}
