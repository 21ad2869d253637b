// How a lattice's weight is spread over its nodes and links (the forward-backward algorithm).
//
// Logarithms are only needed while this is worked out. What's kept is all probabilities, so a
// search can just add and multiply, however long the lattice is.

import ./trellis { Trellis }

pub type Flow {
  // For each link, the probability that a path came along it, given that it reached the link's end.
  pub readonly shares: List<F64>,

  // For each node, the probability that a path passes through it.
  pub readonly through: List<F64>,
}

pub spec fn Flow.fits(self, trellis: Trellis) -> Bool {
  @shares.size == trellis.links.size and @through.size == trellis.positions.size
}

pub fn Flow.new(trellis: Trellis) -> Flow {
  claim result.fits(trellis)

  shares = shares_of(trellis)
  var through = List.filled(trellis.node_count(), 0.0)
  through[trellis.node_count() - 1] = 1.0
  for id, link in reverse trellis.links { through[link.from] += through[link.to] * shares[id] }

  Flow { shares, through }
}

fn shares_of(trellis: Trellis) -> List<F64> {
  claim result.size == trellis.links.size

  var shares = List.filled(trellis.links.size, 0.0)

  // The log of the weight of all the paths to each node, relative to the best of them.
  var log_totals = List.filled(trellis.node_count(), 0.0)
  for node in 1..trellis.node_count() {
    ids = trellis.links_into(node)
    var largest = -F64.infinity(), sum = 0.0
    for id in ids {
      link = trellis.links[id]
      shares[id] = log_totals[link.from] - link.shortfall
      largest = max(largest, shares[id])
    }

    for id in ids {
      shares[id] = (shares[id] - largest).exp()
      sum += shares[id]
    }

    for id in ids { shares[id] /= sum }
    log_totals[node] = largest + sum.ln()
  }

  shares
}

// Rounding can carry a sum of probabilities just past 1.
pub fn at_most_one(probability: F64) -> F64 { min(probability, 1.0) }
