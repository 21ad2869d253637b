import lattices { Arc, Index, Lattice, Location, NameInUse, Results, Span }
import random
import ./fixtures {
  Scale, email_lattice, lattice_from, lattice_of, lattice_with, okay_lattice, phrases,
  random_sample, random_spellings, word,
}
import ./model { is_close }

// Says "green tea" with the first probability, and then again with the second.
fn tea_lattice(first: F64, second: F64) -> Lattice {
  var arcs: List<Arc> = [word(0, 1, "green"), word(2, 3, "green")]
  arcs.extend([word(1, 2, "tea", first), word(1, 2, "tree", 1.0 - first)])
  arcs.extend([word(3, 4, "tea", second), word(3, 4, "team", 1.0 - second)])
  lattice_of([0, 10, 20, 30, 40], arcs)
}

fn tea_index() -> Index {
  var index = Index.new()
  index.add("monday", tea_lattice(0.0, 0.9))
  index.add("tuesday", tea_lattice(0.0, 0.0))
  index.add("friday", tea_lattice(0.6, 0.7))
  index
}

test "locations are ranked by probability, and documents by expected count" {
  results = tea_index().search(each("green tea", "  green\u{a0}\ttea\n"))
  expect results.locations.map(at => "{at.document} {at.span.start} {at.probability.to_fixed(2)}")
    == ["monday 20 0.90", "friday 20 0.70", "friday 0 0.60"]
  expect results.counts.map(count => "{count.document} {count.expected_count.to_fixed(2)}")
    == ["friday 1.30", "monday 0.90"]
}

test "a phrase that no one document has finds nothing" {
  phrase = each("", " ", "coffee", "green coffee", "Green tea", "tea tea", "team green")
  expect tea_index().search(phrase) == Results { locations: [], counts: [] }
  expect Index.new().search(phrase).locations.is_empty()
}

test "ties go to the document that was added first, and then to the earlier place" {
  var index = Index.new()
  for name in ["z", "a"] { index.add(name, tea_lattice(1.0, 1.0)) }
  results = index.search("tea")
  expect results.locations.map(at => "{at.document} {at.span.start}")
    == ["z 10", "z 30", "a 10", "a 30"]
  expect results.counts.map(count => count.document) == ["z", "a"]
}

test "a name can't be used twice, and trying changes nothing" {
  var index = tea_index()
  before = index.search("green tea")
  expect index.add("tuesday", tea_lattice(1.0, 1.0)) fails NameInUse { name: "tuesday" }
  expect index.search("green tea") == before
  expect index.get("tuesday")?.contains(["tea"]) == false and index.get("sunday") is none
}

test "a word with a space in it can be found" {
  var index = Index.new()
  index.add("note", lattice_of([0, 4], [word(0, 1, "New York")]))
  expect index.search_words(["New York"]).locations
    == [Location { document: "note", span: Span { start: 0, end: 4 }, probability: 1.0 }]
}

test "locations can overlap a little, and a document's count has each occurrence once" {
  best = (0.55, "0 five 300 nine 600")
  var index = Index.new()
  index.add("swapped", lattice_with([best, (0.45, "0 nine 290 five 600")]))
  index.add("repeated", lattice_with([best, (0.45, "0 five 290 five 600")]))
  results = index.search("five")
  expect results.counts.map(count => "{count.document} {count.expected_count.to_fixed(2)}")
    == ["repeated 1.45", "swapped 1.00"]
  expect results.locations
      .filter(at => at.document == "swapped")
      .map(at => "{at.span.start}-{at.span.end} {at.probability.to_fixed(2)}")
    == ["0-300 0.55", "290-600 0.45"]
}

fn email_index() -> Index {
  var index = Index.new()
  index.add("a", lattice_of([0, 500], [word(0, 1, "email", 0.3), word(0, 1, "female", 0.7)]))
  index.add("b", email_lattice(0.35, 0.25))
  arcs = [word(0, 1, "e", 0.8), word(0, 1, "a", 0.2), word(1, 2, "mail")]
  index.add("c", lattice_of([0, 100, 500], arcs))
  index.add("d", lattice_of([0, 400, 500], [word(0, 1, "mail"), word(1, 2, "e")]))
  index
}

test "documents are ranked together, whichever spellings they have" {
  index = email_index()
  results = index.search_any(["email", "e mail"])
  expect results.locations.map(
    at => "{at.document} {at.span.start}-{at.span.end} {at.probability.to_fixed(4)}"
  ) == ["c 0-500 0.8000", "b 300-800 0.6000", "a 0-500 0.3000"]
  expect results.counts.map(count => "{count.document} {count.expected_count.to_fixed(4)}")
    == ["c 0.8000", "b 0.6000", "a 0.3000"]
  expect index.search_any([" e\u{a0}\tmail\n", "email", "e mail"]) == results
  expect index.search_any_words([["e", "mail"], ["email"]]) == results
}

test "a document has one count, with every spelling in every place" {
  var index = Index.new()
  index.add("call", okay_lattice())
  expect index.search_any(["ok", "okay"]).counts.map(count => count.expected_count.to_fixed(4))
    == ["1.6000"]
}

test "spellings that no document has don't affect the others" {
  index = email_index()
  expect index.search_any(["", " ", "e-mail", "email"]) == index.search("email")
  expect index.search_any_words([[], ["e mail"], ["email"]]) == index.search("email")
  expect index.search_any([]) == Results { locations: [], counts: [] }
}

test "a tie goes to the document that was added first, whichever spelling is listed first" {
  var index = Index.new()
  for name in ["gray", "grey"] { index.add(name, lattice_of([0, 1], [word(0, 1, name)])) }
  results = index.search_any(["grey", "gray"])
  expect results.locations.map(at => at.document) == ["gray", "grey"]
  expect results.counts.map(count => count.document) == ["gray", "grey"]
}

fn number_of(document: Str) -> Int { document.to_int() else panic("its name is a number") }

test "an index has each document's hits, and the count that its paths give" {
  scale = each(Scale.all)
  samples = List.filled_by(200, seed => random_sample(seed, scale))
  var index = Index.new()
  for number, sample in samples { index.add("{number}", lattice_from(sample)) }

  for phrase in phrases {
    results = index.search(phrase.join(" "))

    // Documents are named by the order in which they were added, which settles ties.
    expect results.locations
      .map(at => (-at.probability, number_of(at.document), at.span.end))
      .is_sorted()
    expect results.counts
      .map(count => (-count.expected_count, number_of(count.document)))
      .is_sorted()
    for number, sample in samples {
      document = "{number}"
      locations = results.locations.filter(at => at.document == document)
      expect locations.map(at => (at.span, at.probability))
        == lattice_from(sample).find(phrase).map(hit => (hit.span, hit.probability))

      var expected = 0.0
      for route in sample.routes() {
        expected += route.probability * F64(sample.occurrences(route, phrase).size)
      }

      counts = results.counts.filter(count => count.document == document)
      expect counts.size == Int(expected > 0.0)
      expect counts.all(count => is_close(count.expected_count, expected))
    }
  }
}

test "a document's count is the sum of those that its different spellings have alone" {
  var index = Index.new(), rng = random.new(1)
  for seed in 0..100 {
    index.add("{seed}", lattice_from(random_sample(seed, :mixed)))
  }

  for _ in 0..100 {
    spellings = random_spellings(edit rng)
    var expected = Map<Text, F64>()
    for phrase in Set.of(spellings) {
      for count in index.search_words(phrase).counts {
        expected.get_or_insert(count.document, 0.0) += count.expected_count
      }
    }

    results = index.search_any(spellings.map(phrase => phrase.join(" ")))
    expect results == index.search_any_words(spellings.reversed())
    expect results.counts.map(count => count.document).sorted() == expected.keys().sorted()
    for count in results.counts {
      expect is_close(count.expected_count, expected[count.document])
      locations = results.locations.filter(at => at.document == count.document)
      hits = index.get(count.document)?.find_any(spellings) else panic("it was added")
      expect locations.map(at => (at.span, at.probability))
        == hits.map(hit => (hit.span, hit.probability))
    }
  }
}
