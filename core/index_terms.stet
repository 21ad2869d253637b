// The terms of the claims about an index, and the invariants of its search.

part of lattices

// Whether `find_any` gives this location's span and probability in its document.
spec fn Index.has_hit(self, spellings: [List<Text>], at: Location) -> Bool {
  @get(at.document) is some(lattice)
    and lattice.find_any(spellings) returns _
    and any hit in lattice.find_any(spellings) {
      hit.span == at.span and hit.probability == at.probability
    }
}

// Whether its document has hits, and this is the total of their expected counts.
spec fn Index.has_count(self, spellings: [List<Text>], count: DocumentCount) -> Bool {
  @get(count.document) is some(lattice)
    and lattice.find_any(spellings) returns _
    and lattice.find_any(spellings).size > 0
    and count.expected_count == total_count(lattice.find_any(spellings))
}

spec fn total_count(hits: [Hit]) -> F64 {
  last = hits.last() else return 0.0
  total_count(hits[..hits.size - 1]) + last.expected_count
}

// Whether each of a document's hits is a location, and it has a count if it has any.
spec fn Index.is_reported(
  self,
  spellings: [List<Text>],
  number: Int,
  locations: [Location],
  counts: [DocumentCount],
) -> Bool {
  0 <= number < @documents.size
    and if @documents.value_at(number).says_any(spellings) {
      @documents.value_at(number).find_any(spellings) returns _
        and (any at in locations { at.document == @documents.key_at(number) })
        and (any count in counts { count.document == @documents.key_at(number) })
        and every hit in @documents.value_at(number).find_any(spellings) {
          any at in locations {
            at.document == @documents.key_at(number)
              and at.span == hit.span
              and at.probability == hit.probability
          }
        }
    }
}

spec fn Index.number_of(self, name: Text) -> Int { @documents.position(name) else @documents.size }

spec fn Index.lists_before(self, a: Location, b: Location) -> Bool {
  a.probability > b.probability or (a.probability == b.probability and @wins_tie(a, b))
}

spec fn Index.wins_tie(self, a: Location, b: Location) -> Bool {
  @number_of(a.document) < @number_of(b.document)
    or (a.document == b.document and a.span.end < b.span.end)
}

spec fn Index.counts_before(self, a: DocumentCount, b: DocumentCount) -> Bool {
  a.expected_count > b.expected_count
    or (a.expected_count == b.expected_count and @number_of(a.document) < @number_of(b.document))
}

// Before they're ranked, any that tie are already in order, so a stable sort leaves them so.
spec fn Index.has_ties_in_order(self, locations: [Location]) -> Bool {
  (every at in locations { 0.0 <= at.probability <= 1.0 }) and every i in 0..locations.size {
    every j in 0..i {
      if locations[j].probability == locations[i].probability {
        @wins_tie(locations[j], locations[i])
      }
    }
  }
}

spec fn Index.are_oldest_first(self, counts: [DocumentCount]) -> Bool {
  (every count in counts { count.expected_count >= 0.0 }) and every i in 0..counts.size {
    every j in 0..i {
      @number_of(counts[j].document) < @number_of(counts[i].document)
    }
  }
}

spec fn is_posted(postings: Map<Text, List<Size>>, lattice: Lattice, number: Int) -> Bool {
  every word, _ in lattice.trellis.vocabulary {
    postings.get(word) is some(numbers) and any listed in numbers { listed == number }
  }
}

spec fn are_rising(postings: Map<Text, List<Size>>, limit: Int) -> Bool {
  every _, numbers in postings { rise_to(numbers, limit) }
}

spec fn rise_to(numbers: [Size], limit: Int) -> Bool {
  every i in 0..numbers.size {
    numbers[i] < limit and every j in 0..i { numbers[j] < numbers[i] }
  }
}
