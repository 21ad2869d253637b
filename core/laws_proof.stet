// The lemmas that prove the rules in laws.stet. None of this is compiled.

part of lattices

proof fn words_are_the_arcs(copied: Copied, words: [Word], path: [u32]) {
  require copied.is_faithful(), are_words_on(words, copied.trellis, path)

  decreases path.size

  claim are_words_along(words, copied.positions, copied.arcs, steps_of(copied.trellis.links, path))

  links = copied.trellis.links
  last = path.last() else return
  link = links[last]
  earlier = path[..path.size - 1]
  words_are_the_arcs(
    copied,
    if link.word is none { words } else { words[..words.size - 1] },
    earlier,
  )
}

proof fn best_way_reads(
  trellis: Trellis,
  words: [Word],
  path: [u32],
  node: u32,
  first: Int,
  phrase: [Text],
  count: Int,
) {
  require trellis.is_best_way(path, 0, node), trellis.shortfalls.get(node) == 0.0
  require are_words_on(words, trellis, path)
  require 1 <= count <= phrase.size, 0 <= first <= words.size - count
  require every i in 0..count { words[first + i].text == phrase[i] }

  decreases path.size

  spec start = words[first].span.start
  spec end = words[first + count - 1].span.end

  claim any from: u32 {
    any to: u32 {
      is_best_reading(trellis, phrase, count, from, to, start, end)
        and (first + count < words.size or is_best_silence(trellis.links, to, node))
    }
  }

  last = path.last() else return
  link = trellis.links[last]
  earlier = path[..path.size - 1]
  trellis.best_link_starts_on_best_path(last)
  if link.word is none {
    best_way_reads(trellis, words, earlier, link.from, first, phrase, count)
  } else if first + count < words.size {
    best_way_reads(trellis, words[..words.size - 1], earlier, link.from, first, phrase, count)
  } else {
    prove is_word_on(words[first + count - 1], trellis, link)
    prove is_best_silence(trellis.links, node, node)
    if count > 1 {
      best_way_reads(trellis, words[..words.size - 1], earlier, link.from, first, phrase, count - 1)
      prove every from: u32 {
        every to: u32 {
          if reads_best(trellis, phrase, count - 1, from, to)
              and is_best_silence(trellis.links, to, link.from)
              and trellis.positions.get(from) == start {
            is_best_reading(trellis, phrase, count, from, node, start, end)
          }
        }
      }
    }
  }
}

spec fn lie_along(words: [Word], trellis: Trellis, path: [u32]) -> Bool {
  every word in words {
    any id in path {
      id < trellis.links.size and is_word_on(word, trellis, trellis.links[id])
    }
  }
}

proof fn words_lie_along(words: [Word], trellis: Trellis, path: [u32]) {
  require are_words_on(words, trellis, path)

  decreases path.size

  claim lie_along(words, trellis, path)

  last = path.last() else return
  before = if trellis.links[last].word is none { words } else { words[..words.size - 1] }
  words_lie_along(before, trellis, path[..path.size - 1])
}
