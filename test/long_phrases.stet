// Checks that a search's time grows no faster than the phrase's length.

import random
import tasks
import ./helpers { doubtful }

const slots = 4000
const short = 20
const long = 2000

// How many times slower than in proportion a search may be, since timings are noisy.
const leeway = 3

fn main() {
  // The more a phrase repeats itself, the more ways a path has to be partway through it.
  var rng = random.new(1)
  for period in [1, 2, 3, 10, slots] {
    pattern = List.filled_by(period, _ => "w{rng.below(2 * period)}")
    check_growth("period {period}", List.filled_by(slots, slot => pattern[slot % period]))
  }

  // This one repeats itself at every scale.
  var earlier: List<Text> = ["zero"], words: List<Text> = ["zero", "one"]
  while words.size < slots { earlier = replace(edit words, words + earlier) }
  check_growth("Fibonacci", words[..slots])
}

// Searches for the start of a transcript, and then for much more of it.
fn check_growth(name: Str, words: [Text]) {
  lattice = doubtful(words, silence: 0.05)
  start = Clock.monotonic()
  if lattice.find(words[..short]).is_empty() { panic("{name}: the short phrase wasn't found") }

  middle = Clock.monotonic()
  limit = (middle - start) * (leeway * long / short)
  hits = tasks.isolated(limits: tasks.Limits { cpu: :total(limit) }, () => {
    lattice.find(words[..long])
  }) catch tasks.StopReport(_) {
    panic(
      "{name}: {long} words took over {limit.ms()} ms, and {short} took {(middle - start).ms()}"
    )
  }

  if hits.is_empty() { panic("{name}: the long phrase wasn't found") }
  Console.print(
    "{name}: {(middle - start).ms()} ms, and then {(Clock.monotonic() - middle).ms()} ms"
  )
}
