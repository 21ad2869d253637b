// Searches many lattices together.

part of lattices

// Lattices under names of your choosing, which can be searched together.
pub type Index {
  documents: Map<Text, Lattice>,  // A document's number is how many were added before it.

  // For each word, the numbers of the documents that have it, in order.
  postings: Map<Text, List<Size>>,
}
  claim every number in 0..@documents.size {
    is_posted(@postings, @documents.value_at(number), number)
  }
  claim are_rising(@postings, @documents.size)

// A hit, and the document that it's in.
pub data Location { document: Text, span: Span, probability: F64 }

// The mean number of times that a document's paths say a phrase.
pub data DocumentCount { document: Text, expected_count: F64 }

// Both lists are ranked, highest first. Ties go to the document that was added first, and then to
// the earlier place. A document with no location has no count.
pub data Results { locations: List<Location>, counts: List<DocumentCount> }

pub data NameInUse { name: Text }

NameInUse is Shown {
  fn text(self) -> Text { "the index already has a document named {@name}" }
}

pub fn Index.new() -> Index { Index { documents: Map(), postings: Map() } }

pub fn Index.add(edit self, name: Str, take lattice: Lattice) fails NameInUse {
  claim fails == (old @documents).has(name)
  claim every other: Text {
    other == name or identical(@get(other), (old self).get(other))
  }

  claim if succeeds { identical(@get(name), some(old lattice)) } else { identical(self, old self) }

  if @documents.has(name) { fail NameInUse { name } }
  for word, _ in lattice.trellis.vocabulary {
    invariant every number in 0..@documents.size {
      is_posted(@postings, @documents.value_at(number), number)
    }

    invariant are_rising(@postings, @documents.size + 1)
    invariant every known, numbers in @postings {
      if _rest.has(known) { rise_to(numbers, @documents.size) }
    }

    invariant every known, _ in lattice.trellis.vocabulary {
      _rest.has(known) or (@postings.get(known) is some(numbers) and numbers.has(@documents.size))
    }

    @postings.get_or_insert(word, []).push(@documents.size)
  }

  _ = @documents.put(name, lattice)
}

pub fn Index.get(self, name: Str) -> read Lattice? { @documents.get(name) }

// Searches for words that are separated by white space. They have to be spelled just as they are in
// the lattices, including their case.
pub fn Index.search(self, phrase: Str) -> Results { @search_words(words_of(phrase)) }

// Like `search`, but for any of several spellings, as `Lattice.find_any` is.
pub fn Index.search_any(self, spellings: [Text]) -> Results {
  @search_any_words(spellings.map(phrase => words_of(phrase)))
}

// Like `search`, but takes a list, so that a word can contain a space.
pub fn Index.search_words(self, phrase: [Text]) -> Results {
  claim identical(result, @search_any_words([copy phrase]))
  claim every at in result.locations {
    @get(at.document) is some(lattice) and lattice.says_at(phrase, at.span)
  }

  claim every number in 0..@documents.size {
    if @documents.value_at(number).says(phrase) {
      any at in result.locations { at.document == @documents.key_at(number) }
    }
  }

  // The locations are just the hits that `find` gives, and a count is the sum of a document's.
  claim every at in result.locations { @has_hit([phrase], at) }
  claim every count in result.counts { @has_count([phrase], count) }
  claim every number in 0..@documents.size {
    @is_reported([phrase], number, result.locations, result.counts)
  }

  // Both are ranked, with no repeats.
  claim every i in 0..result.locations.size {
    every j in 0..i { @lists_before(result.locations[j], result.locations[i]) }
  }

  claim every i in 0..result.counts.size {
    every j in 0..i { @counts_before(result.counts[j], result.counts[i]) }
  }

  @search_any_words([copy phrase])
}

// Like `search_any`, but takes each spelling as a list of words.
pub fn Index.search_any_words(self, spellings: [List<Text>]) -> Results {
  claim every at in result.locations {
    @get(at.document) is some(lattice) and lattice.says_any_at(spellings, at.span)
  }

  // The locations are just the hits that `find_any` gives, and a count is the sum of a document's.
  claim every at in result.locations { @has_hit(spellings, at) }
  claim every count in result.counts { @has_count(spellings, count) }
  claim every number in 0..@documents.size {
    @is_reported(spellings, number, result.locations, result.counts)
  }

  // Both are ranked, with no repeats.
  claim every i in 0..result.locations.size {
    every j in 0..i { @lists_before(result.locations[j], result.locations[i]) }
  }

  claim every i in 0..result.counts.size {
    every j in 0..i { @counts_before(result.counts[j], result.counts[i]) }
  }

  var locations = List<Location>(), counts = List<DocumentCount>()
  candidates = @candidates(spellings)
  for done, number in candidates {
    invariant every at in locations { @has_hit(spellings, at) }
    invariant every count in counts { @has_count(spellings, count) }
    invariant every earlier in candidates[..done] {
      @is_reported(spellings, earlier, locations, counts)
    }

    invariant @has_ties_in_order(locations) and @are_oldest_first(counts)
    invariant every at in locations { done > 0 and @number_of(at.document) <= candidates[done - 1] }
    invariant every count in counts {
      done > 0 and @number_of(count.document) <= candidates[done - 1]
    }

    document = @documents.key_at(number)
    hits = @documents.value_at(number).find_any(spellings)
    if hits.is_empty() { continue }

    prove @number_of(document) == number
    locations.append(hits.map(hit => Location {
      document,
      span: hit.span,
      probability: hit.probability,
    }))

    counts.push(DocumentCount { document, expected_count: expected_count_of(hits) })
  }

  prove every number in 0..@documents.size { @is_reported(spellings, number, locations, counts) }

  results = @ranked(locations, counts)
  prove every number in 0..@documents.size {
    @is_reported(spellings, number, results.locations, results.counts)
  }

  results
}

// The rest has the steps of a search.

fn words_of(phrase: Str) -> List<Text> { unicode.words(phrase).map(word => "{word}") }

// Returns the numbers of the documents that may have one of the spellings, in the order that they
// were added.
fn Index.candidates(self, spellings: [List<Text>]) -> List<Size> {
  claim rise_to(result, @documents.size)
  claim every number in 0..@documents.size {
    if @documents.value_at(number).says_any(spellings) { result.has(number) }
  }

  // Many spellings may lead to one document, so a list could grow as the spellings times the
  // documents.
  var numbers = Set<Size>()
  for done, phrase in spellings {
    invariant every number in numbers { number < @documents.size }
    invariant every earlier in spellings[..done] {
      every number in 0..@documents.size {
        if @documents.value_at(number).says(earlier) { numbers.has(number) }
      }
    }

    numbers.extend(@with_rarest_word(phrase))
  }

  numbers.keys().sorted()
}

// Returns the numbers of the documents that have the phrase's rarest word.
fn Index.with_rarest_word(self, phrase: [Text]) -> [Size] {
  claim rise_to(result, @documents.size)
  claim every number in 0..@documents.size {
    if @documents.value_at(number).says(phrase) { result.has(number) }
  }

  prove every number in 0..@documents.size {
    if @documents.value_at(number).says(phrase) {
      phrase.size > 0
        and every word in phrase { @documents.value_at(number).trellis.vocabulary.has(word) }
    }
  } by {
    needs_every_word(@documents.value_at(number).trellis, phrase, phrase.size)
  }

  rarest = phrase.min_by(word => @postings.get(word)?.size else 0) else return []
  @postings.get(rarest) else return []
}

fn expected_count_of(hits: [Hit]) -> F64 {
  proved require every hit in hits { hit.expected_count >= 0.0 }

  claim result >= 0.0 and result == total_count(hits)

  var sum = 0.0
  for hit in hits { sum += hit.expected_count }
  sum
}

fn Index.ranked(self, take locations: List<Location>, take counts: List<DocumentCount>) -> Results {
  proved require @has_ties_in_order(locations), @are_oldest_first(counts)

  claim every at in locations {
    any moved in result.locations { identical(moved, at) }
  }

  claim every at in result.locations {
    any given in locations { identical(given, at) }
  }

  claim every count in counts {
    any moved in result.counts { identical(moved, count) }
  }

  claim every count in result.counts {
    any given in counts { identical(given, count) }
  }

  claim every i in 0..result.locations.size {
    every j in 0..i { @lists_before(result.locations[j], result.locations[i]) }
  }

  claim every i in 0..result.counts.size {
    every j in 0..i { @counts_before(result.counts[j], result.counts[i]) }
  }

  locations.sort_with((a, b) => a.probability > b.probability)
  counts.sort_with((a, b) => a.expected_count > b.expected_count)
  Results { locations, counts }
}
