import random

type Bit = u32 where it <= 1

test "it's complete just when a link finishes the phrase" (start: List<Bit>, path: List<Bit?>) {
  phrase = start.first_items(each(0..6)).map(bit => u32(bit)) + [u32(0)]
  matcher = Matcher.new([phrase])
  var state: Size = 0, said = List<u32>()
  for link in path {
    if link is some(word) { said.push(word) }
    state = matcher.step(state, link.map(bit => u32(bit)))
    is_finished = link is not none and said.last_items(phrase.size) == phrase
    expect matcher.finished(state) == Int(is_finished)
  }
}

test "a false start can hold the beginning of the real one" {
  matcher = Matcher.new([[1, 1, 2, 1, 1, 3]])
  var state: Size = 0, states = List<Int>()
  for word in [1, 1, 1, 2, 1, 1, 2, 1, 1, 3, 1] {
    state = matcher.step(state, u32(word))
    states.push(state)
  }

  expect states == [1, 2, 2, 3, 4, 5, 3, 4, 5, 6, 1]
}

test "every state moves to the longest start of the phrase that has then just been said" {
  // The digits in base 3 give every phrase of up to seven words from three.
  for number in 3..2 * 3.pow(7) {
    phrase = number.to_radix(3, 0).bytes[1..].map(digit => u32(digit - '0'))
    matcher = Matcher.new([phrase])
    for state in 0..=phrase.size {
      for word in 0..4 {
        said = phrase[..state] + [u32(word)]
        var longest = min(said.size, phrase.size)
        while said.last_items(longest) != phrase[..longest] { longest -= 1 }
        expect matcher.step(state, u32(word)) == longest
      }
    }
  }
}

// How many spellings each link finishes.
fn finishes(spellings: [List<u32>], path: [u32?]) -> List<Int> {
  matcher = Matcher.new(spellings)
  var state: Size = 0, counts = List<Int>()
  for link in path {
    state = matcher.step(state, link)
    counts.push(matcher.finished(state))
  }

  counts
}

test "a spelling can finish partway through another, and a silence doesn't finish it again" {
  expect finishes([[1, 2, 3], [2]], [1, 2, none, none, 3, none]) == [0, 1, 0, 0, 1, 0]
}

test "spellings that finish together each count, but one that's listed twice counts once" {
  expect finishes([[2], [1, 2], [2]], [1, 2, 2]) == [0, 2, 1]
}

test "each link finishes the spellings that the path's words then end with" {
  var rng = random.new(1)
  for _ in 0..3000 {
    kinds = 2 + rng.below(3)
    spellings = List.filled_by(rng.below(8), _ => {
      List.filled_by(1 + rng.below(5), _ => u32(rng.below(kinds)))
    })

    var path = List<u32?>(), said = List<u32>(), expected = List<Int>()
    for _ in 0..60 {
      link: u32? = if rng.chance(0.2) { none } else { u32(rng.below(kinds)) }
      path.push(link)
      if link is some(word) { said.push(word) }
      ending = Set.of(spellings).count(words => said.last_items(words.size) == words)
      expected.push(if link is none { 0 } else { ending })
    }

    expect finishes(spellings, path) == expected
  }
}
