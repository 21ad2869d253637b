// Log weights so large that they drown the choices around them.

import lattices { Arc }
import ./model { lattice_of, word }

fn scored(from: Int, to: Int, text: Str, log_weight: F64) -> Arc {
  Arc { ..word(from, to, text), weight: :log(log_weight) }
}

// "a" with this log weight, and then "b" or the likelier "c".
fn choice_after(log_weight: F64) -> List<Arc> {
  [scored(0, 1, "a", log_weight), scored(1, 2, "b", -3.0), scored(1, 2, "c", -1.0)]
}

test "a huge cost on every path is refused, whether it's before a choice or after it" {
  expect lattice_of([0, 100, 200], choice_after(-1e30)) fails

  choice_first = [scored(0, 1, "b", -3.0), scored(0, 1, "c", -1.0), scored(1, 2, "a", -1e17)]
  expect lattice_of([0, 100, 200], choice_first) fails
}
