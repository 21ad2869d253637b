// Searches for long lists of spellings in awkward shapes, within a time limit, and checks the
// counts.

import lattices { Index, Lattice }
import tasks
import ./helpers { doubtful, timed }

// Each search takes under a second, so this leaves room for a slow machine.
const time_limit = 15s

fn main() {
  // A table of where each word leads from each state would have billions of entries for these.
  names = List.filled_by(100_000, number => "w{number}")
  lattice = doubtful(names)
  check_count("single words", lattice, names.map(name => [name].list()), 0.9 * 100_000.0)

  pairs = List.filled_by(names.size - 1, at => copy names[at..at + 2])
  check_count("pairs that overlap", lattice, pairs, 0.81 * 99_999.0)

  // Every spelling is tried at every other slot.
  titled = names[..3000].map(name => ["mr", name].list())
  check_count("one first word", doubtful(titled.flatten()), titled, 0.81 * 3000.0)

  // Each spelling starts and ends all the longer ones, so a path finishes many at once.
  echoes = List<Text>.filled(4000, "no")
  nested = List.filled_by(60, last => copy echoes[..=last])
  check_count("nested", doubtful(echoes), nested, nested.sum(words => echo_count(4000, words.size)))

  // Paths are at every stage of a long spelling, and each "other" sends them all back to the start.
  long = [copy echoes[..2000], copy echoes[..2]]
  check_count(
    "long and short",
    doubtful(echoes),
    long,
    echo_count(4000, 2000) + echo_count(4000, 2),
  )

  many_documents(names)
}

// How often a doubtful lattice, with the same word in every slot, has that word `size` times
// running.
fn echo_count(slots: Int, size: Int) -> F64 { F64(slots - size + 1) * F64(0.9).pow(F64(size)) }

fn check_count(job: Str, lattice: Lattice, spellings: [List<Text>], expected: F64) {
  hits = in_time("{job}, {spellings.size} spellings", () => lattice.find_any(spellings))
  count = hits.sum(hit => hit.expected_count)
  if not count.is_near(expected, 1e-3) { panic("{job}: the count is {count}, and not {expected}") }
}

// Each of 10,000 documents has ten words of its own, and every tenth has one of the spellings.
fn many_documents(names: [Text]) {
  var index = Index.new()
  for words in names.chunks(10) { index.add(words[0], doubtful(words)) }

  spellings = names.chunks(100).map(words => words[3..5].join(" "))
  results = in_time("an index, {spellings.size} spellings", () => index.search_any(spellings))
  if results.counts.size != 1000 or results.locations.size != 1000 {
    panic("each spelling should be found once")
  }
}

fn in_time<T: Owned + Copy>(job: Str, search: fn() -> T) -> T {
  timed(job, () => tasks.isolated(limits: tasks.Limits { cpu: :total(time_limit) }, () => search()))
}
