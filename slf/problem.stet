// What can be wrong with SLF text, or stop a lattice from being written as it.

import ../core/input { Problem }

// Why SLF text was refused. Lines count from 1, and `line` is none if no one line is to blame.
pub data SlfProblem { line: Int?, reason: SlfReason }

pub type SlfPart = node | link

// A field is named by its short name, such as "a" for `acoustic`.
pub type SlfReason =
  | unfinished_line
  | not_a_field
  | bad_quotes(Text)
  | bad_escape(Text)
  | ambiguous_escape(Text)  // A value without quotes has an escaped space or tab, and then a `=`.
  | repeated_field(Text)
  | missing_field(Text)
  | bad_number(Text)
  | sublattice
  | bad_time_scale
  | score_on_node(Text)
  | unread_scores  // Links have `p`, `n` or `ngram`, and none has `a`, `l` or `r`.
  | late_header
  | out_of_range(SlfPart, Int)
  | repeated(SlfPart, Int)
  | missing(SlfPart, Int)
  | bad_base
  | bad_divisor
  | several_starts(Int, Int)  // The first two nodes that it could be.
  | several_ends(Int, Int)
  | word_on_start
  | lattice(Problem)  // As `Lattice.new` would say, with the text's numbers for nodes and arcs.

pub SlfProblem is Shown {
  fn text(self) -> Text {
    if @line is some(line) { "line {line}: {@reason}" } else { "{@reason}" }
  }
}

pub SlfReason is Shown {
  fn text(self) -> Text {
    match self {
      :unfinished_line => "the last line has no line ending, so the text may be cut short"
      :not_a_field => "a field isn't written as name=value"
      :bad_quotes(name) => "the quotes in {name} don't close where its value ends"
      :bad_escape(name) => "{name} has an escape that's unfinished or doesn't give UTF-8"
      :ambiguous_escape(name) =>
        "{name} has an escaped space or tab and then =, so it may have swallowed the next field"
      :repeated_field(name) => "{name} is given twice"
      :missing_field(name) => "{name} is missing"
      :bad_number(name) => "{name} isn't a number of the right kind, or is out of range"
      :sublattice => "sublattices aren't supported"
      :bad_time_scale => "tscale has to be 1, since times are read as seconds"
      :score_on_node(name) => "a node has the score {name}, which would be lost"
      :unread_scores => "p, n and ngram aren't read, and no link has a score in a, l or r"
      :late_header => "after the header, a line has to begin with I or J"
      :out_of_range(part, number) => "the header's count leaves no room for {part.name} {number}"
      :repeated(part, number) => "{part.name} {number} is given twice"
      :missing(part, number) => "{part.name} {number} is missing, so the text may be cut short"
      :bad_base => "the base has to be more than 1"
      :bad_divisor => "the divisor, which by default is lmscale, has to be more than 0"
      :several_starts(first, second) =>
        "node {first} or {second} could be the start, so the header has to name it"
      :several_ends(first, second) =>
        "node {first} or {second} could be the end, so the header has to name it"
      :word_on_start => "the start node has a word that isn't a silence, which would be lost"
      :lattice(problem) => "{problem}"
    }
  }
}

// The lattice can't be written, since this arc's word is `!NULL`.
pub data ReservedWord { arc: Int }

pub ReservedWord is Shown {
  fn text(self) -> Text {
    "arc {@arc} has the word !NULL, which SLF would read as a silence"
  }
}
