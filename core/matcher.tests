type Bit = u32 where it <= 1

test "it's complete just when a link finishes the phrase" (start: List<Bit>, path: List<Bit?>) {
  phrase = start.first_items(each(0..6)).map(bit => u32(bit)) + [u32(0)]
  matcher = Matcher.new(phrase)
  var state: Size = 0, said = List<u32>()
  for link in path {
    if link is some(word) { said.push(word) }
    state = matcher.step(state, link.map(bit => u32(bit)))
    is_finished = link is not none and said.last_items(phrase.size) == phrase
    expect (state == matcher.complete()) == is_finished
  }
}

test "a false start can hold the beginning of the real one" {
  matcher = Matcher.new([1, 1, 2, 1, 1, 3])
  var state: Size = 0, states = List<Int>()
  for word in [1, 1, 1, 2, 1, 1, 2, 1, 1, 3, 1] {
    state = matcher.step(state, u32(word))
    states.push(state)
  }

  expect states == [1, 2, 2, 3, 4, 5, 3, 4, 5, 6, 1]
}
