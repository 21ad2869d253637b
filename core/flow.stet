// How a lattice's weight is spread over its nodes and links (the forward-backward algorithm).
//
// Logarithms are only needed while this is worked out. What's kept is all probabilities, so a
// search can just add and multiply, however long the lattice is.

import ./trellis { Trellis }

pub type Probability = F64 where 0.0 <= it <= 1.0

pub type Flow {
  // For each link, the probability that a path came along it, given that it reached the link's end.
  pub readonly shares: List<Probability>,

  // For each node, the probability that a path passes through it.
  pub readonly through: List<Probability>,
}

pub spec fn Flow.fits(self, trellis: Trellis) -> Bool {
  @shares.size == trellis.links.size and @through.size == trellis.positions.size
}

pub fn Flow.new(trellis: Trellis) -> Flow {
  claim result.fits(trellis)

  // The prover can't follow `exp` and `ln`, so the shares are checked. All else follows from them.
  shares = shares_of(trellis).map(share => {
    Probability.of(share) else panic("a link has part of the weight that reaches its end")
  })

  var through = List<Probability>.filled(trellis.node_count(), 0.0)
  through[trellis.node_count() - 1] = 1.0
  for id, link in reverse trellis.links {
    through[link.from] = either(through[link.from], both(through[link.to], shares[id]))
  }

  Flow { shares, through }
}

fn shares_of(trellis: Trellis) -> List<F64> {
  claim result.size == trellis.links.size

  var shares = List.filled(trellis.links.size, 0.0)

  // The log of the weight of all the paths to each node, relative to the best of them.
  var log_totals = List.filled(trellis.node_count(), 0.0)
  for node in 1..trellis.node_count() {
    ids = trellis.links_into(node)
    var largest = -F64.infinity(), sum = 0.0
    for id in ids {
      link = trellis.links[id]
      shares[id] = log_totals[link.from] - link.shortfall
      largest = max(largest, shares[id])
    }

    for id in ids {
      shares[id] = (shares[id] - largest).exp()
      sum += shares[id]
    }

    for id in ids { shares[id] /= sum }
    log_totals[node] = largest + sum.ln()
  }

  shares
}

// The probability of two events that exclude each other. Rounding can carry their sum just past 1.
pub fn either(a: Probability, b: Probability) -> Probability {
  claim result >= a and result >= b

  min(a + b, 1.0)
}

// The probability of two events, where one's is given the other.
pub fn both(a: Probability, b: Probability) -> Probability {
  claim result <= a and result <= b

  a * b
}
