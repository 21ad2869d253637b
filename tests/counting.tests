import random
import ../core/counting { Counter }
import ../core/flow { Flow }
import ../core/order { reading_order }
import ../core/readings { follow_any }
import ../core/trellis { Trellis }
import ./fixtures { Scale, phrases, random_sample, random_spellings }
import ./model { is_close }

test "whichever endings make up a place, each path with one is counted once" {
  scale = each(Scale.all)
  var rng = random.new(1)
  for seed in 0..1000 {
    sample = random_sample(seed, scale)
    routes = sample.routes()
    order = reading_order(sample.positions, sample.arcs, sample.start, sample.end)
    trellis = Trellis.new(sample.positions, sample.arcs, sample.start, sample.end)
    flow = Flow.new(trellis)
    lists =
      phrases.map(phrase => [phrase].list()) + List.filled_by(4, _ => random_spellings(edit rng))
    for spellings in lists {
      search = follow_any(trellis, spellings) else continue
      ends = search.readings.map(reading => reading.to).filter(_ => rng.chance(0.7))
      if ends.is_empty() { continue }

      var probability = 0.0, expected_count = 0.0
      for route in routes {
        count = sample.runs_of_any(route, spellings)
          .count(run => ends.any(end => order[end] == run[run.size - 1].to))
        if count > 0 { probability += route.probability }
        expected_count += route.probability * F64(count)
      }

      counter = Counter.new(trellis, flow, search.spellings, search.reached)
      expect is_close(counter.probability(ends), probability)
      expect is_close(counter.expected_count(ends), expected_count)
    }
  }
}
