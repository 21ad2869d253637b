import ./fixtures { Scale, lattice_from, lattice_of, phrases, random_sample, silence, word }

test "words that are next to each other in time, but on different paths, aren't a phrase" {
  arcs = [word(0, 1, "red"), word(1, 3, "wine"), word(0, 2, "bread"), word(2, 3, "line")]
  lattice = lattice_of([0, 5, 5, 9], arcs)
  expect lattice.contains(["red", "wine"]) and lattice.contains(["bread", "line"])
  expect not lattice.contains(["red", "line"]) and not lattice.contains(["wine", "red"])
}

test "a phrase steps over silences, but not over words" {
  arcs = [word(0, 1, "go"), silence(1, 2), silence(2, 3), word(3, 4, "on"), word(4, 5, "home")]
  lattice = lattice_of([0, 1, 2, 900, 901, 902], arcs)
  expect lattice.contains(["go", "on", "home"]) and not lattice.contains(["go", "home"])
}

test "a phrase that leads to a dead end isn't on a path" {
  arcs = [word(0, 1, "no"), word(1, 2, "exit"), word(1, 3, "entry"), word(0, 3, "exit")]
  expect not lattice_of([0, 1, 2, 2], arcs).contains(["no", "exit"])
}

test "an empty phrase is nowhere" { expect not lattice_of([0, 1], [silence(0, 1)]).contains([]) }

test "a lattice contains just the phrases that its paths do" {
  scale = each(Scale.all)
  for seed in 0..500 {
    sample = random_sample(seed, scale)
    routes = sample.routes()
    lattice = lattice_from(sample)
    for phrase in phrases {
      is_said = routes.any(route => not sample.occurrences(route, phrase).is_empty())
      expect lattice.contains(phrase) == is_said
    }
  }
}
