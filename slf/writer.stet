// Writes a trellis as SLF text.

import ../core/trellis { Trellis }
import ./fields { add_escaped, null_word }
import ./problem { ReservedWord }
import ./times { to_seconds }

// Each score is a link's shortfall, negated and written in full. So the best path adds up to
// exactly 0, which is within the limits, and reading works out the very same shortfalls. The links
// stay in order, so ties go the same way too.
//
// The scores are in `l`, since a caller's `lmscale` then cancels out, and the other scales have
// nothing to multiply.
pub fn write(trellis: Trellis) -> Text fails ReservedWord {
  // Nodes are numbered from the end. Reading then sorts those that share a position into the order
  // that they have here, so words that end together are listed in the same order too.
  last = trellis.node_count() - 1
  var out = "VERSION=1.0\nstart={last} end=0\nN={last + 1} L={trellis.links.size}\n"
  for number in 0..=last {
    out.add("I={number} t={to_seconds(trellis.positions[last - number])}\n")
  }

  for id, link in trellis.links {
    word = trellis.text_of(link)
    if word == null_word { fail ReservedWord { arc: link.arc } }

    out.add("J={id} S={last - link.from} E={last - link.to} W=")
    add_escaped(edit out, word else null_word)
    out.add(" l={0.0 - link.shortfall}\n")
  }

  out
}
