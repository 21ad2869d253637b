// Writes the same paths down in other ways, and expects the same hits.

import lattices { Arc, Lattice }
import random
import ./answers { check_same }
import ./fixtures {
  Scale, full_of_ties, lattice_from, phrases, random_sample, random_spellings, silence, word,
}
import ./model { Sample }

type Rewrite = renumber_nodes | shuffle_arcs | add_ignored_arcs | prune_nothing

fn rewritten(sample: Sample, rewrite: Rewrite, edit rng: random.Rng) -> Lattice {
  var changed = sample
  match rewrite {
    :renumber_nodes => {
      var numbers = List.filled_by(sample.positions.size, node => node)
      rng.shuffle(edit numbers)
      for node, position in sample.positions { changed.positions[numbers[node]] = position }
      changed.arcs =
        sample.arcs.map(arc => { Arc { ..arc, from: numbers[arc.from], to: numbers[arc.to] } })

      changed.start = numbers[sample.start]
      changed.end = numbers[sample.end]
    }
    :shuffle_arcs => rng.shuffle(edit changed.arcs)
    :add_ignored_arcs => {
      for _ in sample.arcs { add_ignored_arc(edit changed, edit rng) }
    }
    :prune_nothing => return lattice_from(sample).pruned(F64.infinity())
  }

  lattice_from(changed)
}

// Adds an arc of zero weight and no length, or a dead end if that would close a cycle.
fn add_ignored_arc(edit sample: Sample, edit rng: random.Rng) {
  size = sample.positions.size
  from = rng.below(size)
  beside =
    List.filled_by(size, to => to).filter(to => sample.positions[to] == sample.positions[from])
  sample.arcs.push(silence(from, beside[rng.below(beside.size)], 0.0))
  _ = lattice_from(sample) catch :cycle(_) {
    sample.positions.push(sample.positions[from])
    sample.arcs[sample.arcs.size - 1] = word(from, size, "a")
    return
  }
}

test "hits depend only on the paths, and not on how they're written down" {
  rewrite = each(Rewrite.all)
  var rng = random.new(1)
  for seed in 0..2000 {
    drawn = random_sample(seed, Scale.all[rng.below(Scale.all.size)])
    sample = if seed % 2 == 0 { drawn } else { full_of_ties(drawn) }
    (lattice, other) = (lattice_from(sample), rewritten(sample, rewrite, edit rng))
    for phrase in phrases { check_same(other.find(phrase), lattice.find(phrase)) }
    for _ in 0..3 {
      spellings = random_spellings(edit rng)
      check_same(other.find_any(spellings), lattice.find_any(spellings))
    }
  }
}
