import lattices { Arc, Index, Lattice, Location, NameInUse, Results, Span }
import ./model { Sample, Scale, is_close, lattice_of, phrases, word }

// Says "green tea" with the first probability, and then again with the second.
fn tea_lattice(first: F64, second: F64) -> Lattice {
  var arcs: List<Arc> = [word(0, 1, "green"), word(2, 3, "green")]
  arcs.extend([word(1, 2, "tea", first), word(1, 2, "tree", 1.0 - first)])
  arcs.extend([word(3, 4, "tea", second), word(3, 4, "team", 1.0 - second)])
  lattice_of([0, 10, 20, 30, 40], arcs)
}

fn tea_index() -> Index {
  var index = Index.new()
  index.add("monday", tea_lattice(0.0, 0.9))
  index.add("tuesday", tea_lattice(0.0, 0.0))
  index.add("friday", tea_lattice(0.6, 0.7))
  index
}

test "locations are ranked by probability, and documents by expected count" {
  results = tea_index().search(each("green tea", "  green\u{a0}\ttea\n"))
  expect results.locations.map(at => "{at.document} {at.span.start} {at.probability.to_fixed(2)}")
    == ["monday 20 0.90", "friday 20 0.70", "friday 0 0.60"]
  expect results.counts.map(count => "{count.document} {count.expected_count.to_fixed(2)}")
    == ["friday 1.30", "monday 0.90"]
}

test "a phrase that no one document has finds nothing" {
  phrase = each("", " ", "coffee", "green coffee", "Green tea", "tea tea", "team green")
  expect tea_index().search(phrase) == Results { locations: [], counts: [] }
  expect Index.new().search(phrase).locations.is_empty()
}

test "ties go to the document that was added first, and then to the earlier place" {
  var index = Index.new()
  for name in ["z", "a"] { index.add(name, tea_lattice(1.0, 1.0)) }
  results = index.search("tea")
  expect results.locations.map(at => "{at.document} {at.span.start}")
    == ["z 10", "z 30", "a 10", "a 30"]
  expect results.counts.map(count => count.document) == ["z", "a"]
}

test "a name can't be used twice, and trying changes nothing" {
  var index = tea_index()
  before = index.search("green tea")
  expect index.add("tuesday", tea_lattice(1.0, 1.0)) fails NameInUse { name: "tuesday" }
  expect index.search("green tea") == before
  expect index.get("tuesday")?.contains(["tea"]) == false and index.get("sunday") is none
}

test "a word with a space in it can be found" {
  var index = Index.new()
  index.add("note", lattice_of([0, 4], [word(0, 1, "New York")]))
  expect index.search_words(["New York"]).locations
    == [Location { document: "note", span: Span { start: 0, end: 4 }, probability: 1.0 }]
}

test "locations can overlap a little, and a document's count has each occurrence once" {
  best = (0.55, "0 five 300 nine 600")
  var index = Index.new()
  index.add("swapped", Sample.of_paths([best, (0.45, "0 nine 290 five 600")]).lattice())
  index.add("repeated", Sample.of_paths([best, (0.45, "0 five 290 five 600")]).lattice())
  results = index.search("five")
  expect results.counts.map(count => "{count.document} {count.expected_count.to_fixed(2)}")
    == ["repeated 1.45", "swapped 1.00"]
  expect results.locations
      .filter(at => at.document == "swapped")
      .map(at => "{at.span.start}-{at.span.end} {at.probability.to_fixed(2)}")
    == ["0-300 0.55", "290-600 0.45"]
}

fn number_of(document: Str) -> Int { document.to_int() else panic("its name is a number") }

test "an index has each document's hits, and the count that its paths give" {
  scale = each(Scale.all)
  samples = List.filled_by(200, seed => Sample.random(seed, scale))
  var index = Index.new()
  for number, sample in samples { index.add("{number}", sample.lattice()) }

  for phrase in phrases {
    results = index.search(phrase.join(" "))

    // Documents are named by the order in which they were added, which settles ties.
    expect results.locations
      .map(at => (-at.probability, number_of(at.document), at.span.end))
      .is_sorted()
    expect results.counts
      .map(count => (-count.expected_count, number_of(count.document)))
      .is_sorted()
    for number, sample in samples {
      document = "{number}"
      locations = results.locations.filter(at => at.document == document)
      expect locations.map(at => (at.span, at.probability))
        == sample.lattice().find(phrase).map(hit => (hit.span, hit.probability))

      var expected = 0.0
      for route in sample.routes() {
        expected += route.probability * F64(sample.occurrences(route, phrase).size)
      }

      counts = results.counts.filter(count => count.document == document)
      expect counts.size == Int(expected > 0.0)
      expect counts.all(count => is_close(count.expected_count, expected))
    }
  }
}
