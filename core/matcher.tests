type Bit = u32 where it <= 1

test "it's complete just when a link finishes the phrase" (start: List<Bit>, path: List<Bit?>) {
  phrase = start.first_items(each(0..6)).map(bit => u32(bit)) + [u32(0)]
  matcher = Matcher.new(phrase)
  var state: Size = 0, said = List<u32>()
  for link in path {
    if link is some(word) { said.push(word) }
    state = matcher.step(state, link.map(bit => u32(bit)))
    is_finished = link is not none and said.last_items(phrase.size) == phrase
    expect (state == matcher.complete()) == is_finished
  }
}

test "a false start can hold the beginning of the real one" {
  matcher = Matcher.new([1, 1, 2, 1, 1, 3])
  var state: Size = 0, states = List<Int>()
  for word in [1, 1, 1, 2, 1, 1, 2, 1, 1, 3, 1] {
    state = matcher.step(state, u32(word))
    states.push(state)
  }

  expect states == [1, 2, 2, 3, 4, 5, 3, 4, 5, 6, 1]
}

test "every state moves to the longest start of the phrase that has then just been said" {
  // The digits in base 3 give every phrase of up to seven words from three.
  for number in 3..2 * 3.pow(7) {
    phrase = number.to_radix(3, 0).bytes[1..].map(digit => u32(digit - '0'))
    matcher = Matcher.new(phrase)
    for state in 0..=phrase.size {
      for word in 0..4 {
        said = phrase[..state] + [u32(word)]
        var longest = min(said.size, phrase.size)
        while said.last_items(longest) != phrase[..longest] { longest -= 1 }
        expect matcher.step(state, u32(word)) == longest
      }
    }
  }
}
