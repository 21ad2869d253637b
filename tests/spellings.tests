// Searches one lattice for several spellings at once.

import random
import ./answers { described }
import ./fixtures {
  Scale, email_lattice, lattice_from, lattice_of, lattice_with, okay_lattice, random_sample,
  random_spellings, word,
}

const emails: List<List<Text>> = [["email"], ["e", "mail"]]

test "spellings that cover the same place are one hit, with the weight of both" {
  lattice = email_lattice(0.35, 0.25)
  spellings = each(emails, emails.reversed())
  expect lattice.contains_any(spellings)
  expect described(lattice.find_any(spellings)) == ["300-800 0.6000 0.6000"]
  expect described(lattice.find(["email"])) == ["300-800 0.3500 0.3500"]
  expect described(lattice.find(["e", "mail"])) == ["300-820 0.2500 0.2500"]
}

test "the best reading of any spelling marks the place, or in a tie the one that ends first" {
  spellings = each(emails, emails.reversed())
  expect described(email_lattice(0.25, 0.35).find_any(spellings)) == ["300-820 0.6000 0.6000"]
  expect described(email_lattice(0.3, 0.3).find_any(spellings)) == ["300-800 0.6000 0.6000"]
}

test "hits are ranked by the weight of all the spellings in each place" {
  expect described(okay_lattice().find_any([["ok"], ["okay"]]))
    == ["700-1000 0.9000 0.9000", "0-400 0.7000 0.7000"]
}

test "different spellings are one place only if they share half of the shorter span" {
  best = (0.55, "0 grey 300 day 600")
  expect described(lattice_with([best, (0.45, "0 a 290 gray 600")]).find_any([["grey"], ["gray"]]))
    == ["0-300 0.5500 0.5500", "290-600 0.4500 0.4500"]
  expect described(lattice_with([best, (0.45, "0 a 150 gray 600")]).find_any([["grey"], ["gray"]]))
    == ["0-300 1.0000 1.0000"]
}

test "words from different spellings aren't mixed" {
  spellings: List<List<Text>> = [["new", "york"], ["old", "jersey"]]
  only = (1.0, "0 new 200 jersey 600")
  for lattice in [lattice_with([only]), lattice_with([only, (1.0, "0 old 200 york 600")])] {
    expect lattice.find_any(spellings).is_empty() and not lattice.contains_any(spellings)
  }
}

test "a spelling that's empty or has an unknown word finds nothing, and the others still do" {
  lattice = email_lattice(0.35, 0.25)
  expect lattice.find_any([[], ["e-mail"], ["email"]]) == lattice.find(["email"])
  expect lattice.contains_any([[], ["e-mail"], ["email"]])
  expect lattice.find_any([[], ["e-mail"]]).is_empty()
    and not lattice.contains_any([[], ["e-mail"]])
  expect lattice.find_any([]).is_empty() and not lattice.contains_any([])
}

test "after pruning, a hit has the spellings that are left" {
  expect described(email_lattice(0.35, 0.25).pruned(beam: 0.3).find_any(emails))
    == ["300-800 0.4667 0.4667"]
}

test "a spelling that's listed twice counts once" {
  lattice = email_lattice(0.35, 0.25)
  expect lattice.find_any(emails + emails) == lattice.find_any(emails)
}

test "a path that says two spellings in one place is counted once, and has two occurrences" {
  arcs = [word(0, 1, "o", 0.3), word(1, 2, "kay"), word(0, 2, "oak", 0.7)]
  lattice = lattice_of([0, 100, 400], arcs)
  expect described(lattice.find_any([["o"], ["o", "kay"]])) == ["0-100 0.3000 0.6000"]
  expect described(lattice.find_any([["kay"], ["o", "kay"]])) == ["100-400 0.3000 0.6000"]
}

test "leaving out a spelling that has another in it counts the mention once" {
  lattice = lattice_with([(1.0, "0 new 200 york 500 city 900")])
  expect described(lattice.find_any([["new", "york"], ["new", "york", "city"]]))
    == ["0-500 1.0000 2.0000"]
  expect described(lattice.find_any([["new", "york"]])) == ["0-500 1.0000 1.0000"]
}

test "no answer depends on the spellings' order, on repeats, or on those that find nothing" {
  scale = each(Scale.all)
  var rng = random.new(1)
  for seed in 0..2000 {
    lattice = lattice_from(random_sample(seed, scale))
    spellings = random_spellings(edit rng)
    hits = lattice.find_any(spellings)

    var heard = spellings.filter(phrase => not lattice.find(phrase).is_empty())
    expect hits.is_empty() == heard.is_empty()
    expect lattice.contains_any(spellings) == not heard.is_empty()
    if heard is [only] { expect hits == lattice.find(only) }

    rng.shuffle(edit heard)
    expect lattice.find_any(heard) == hits and lattice.find_any(heard + spellings) == hits
  }
}
