// Sorts SLF text into its header, its nodes and its links, and checks that they're all there.

part listing_proof

import ./fields { Fields, blanks, split }
import ./problem { SlfPart, SlfProblem }
import ./times { keeps_seconds }

// What a node's line says.
internal data SlfNode { position: Int, word: Text? }

// What a link's line says. Its terms are the fields `a`, `l` and `r`. Its word is its own, and not
// that of a node.
internal data SlfLink {
  from: Int,
  to: Int,
  word: Text?,
  acoustic: F64,
  language: F64,
  pronunciation: F64,
}

internal data Numbered<T: Owned> { number: Int, line: Int, item: T }

// Each node and link is at the index that's its number.
internal data Listing {
  header: Fields,
  nodes: List<Numbered<SlfNode>>,
  links: List<Numbered<SlfLink>>,
}

data Header { fields: Fields, node_count: Int, link_count: Int }

type Kind = skipped | header | node | link

fn kind_of(line: Str) -> Kind {
  content = line.bytes.trim_start_chars(blanks)
  if content.is_empty() or content.starts_with("#") { return :skipped }
  if content.starts_with("I=") { return :node }
  if content.starts_with("J=") { return :link }
  :header
}

fn is_in_body(line: Str) -> Bool {
  claim result == any at in 0..line.size - 1 {
    (every byte in line.bytes[..at] { byte == ' ' or byte == '\t' })
      and (line.bytes[at] == 'I' or line.bytes[at] == 'J')
      and line.bytes[at + 1] == '='
  }

  kind_of(line) is :node | :link
}

internal fn Listing.read(text: Str) -> Listing fails SlfProblem {
  claim if succeeds {
    is_complete(text) and (result.nodes.is_empty() or has_body(text))
  }

  lines = text.lines()
  if not text.is_empty() and not text.bytes.ends_with("\n") {
    fail SlfProblem { line: text.bytes.count(byte => byte == '\n') + 1, reason: :unfinished_line }
  }

  header_size = lines.find_where(is_in_body) else lines.size
  Header { fields, node_count, link_count } = read_header(lines[..header_size])
  check_time_scale(fields)

  // The counts may be wrong, so nothing is made room for until its line has been read.
  var nodes = List<Numbered<SlfNode>>(), links = List<Numbered<SlfLink>>()
  var scores: Scores = :absent
  for index in header_size..lines.size {
    invariant nodes.size + links.size == lines[..index].count(is_in_body)

    line = index + 1
    match kind_of(lines[index]) {
      :skipped => {}
      :header => fail SlfProblem { line, reason: :late_header }
      :node => nodes.push(read_node(fields_of(lines[index], line, :node), line))
      :link => {
        link_fields = fields_of(lines[index], line, :link)
        links.push(read_link(link_fields, line))
        scores = scores.after(link_fields)
      }
    }
  }

  // If a text's only scores aren't read, its paths would all seem equally likely.
  if scores is :only_unread(line) { fail SlfProblem { line, reason: :unread_scores } }

  Listing {
    header: fields,
    nodes: in_order(nodes, node_count, :node),
    links: in_order(links, link_count, :link),
  }
}

// Refuses a line that's badly written, or has either sign of a sublattice. `SUBLAT` begins one, and
// is reported even if the line goes wrong after that name. A node's `L` stands for one.
fn fields_of(text: Str, line: Int, kind: Kind) -> Fields fails SlfProblem {
  (fields, flaw) = split(text, line)
  if fields.has("SUBLAT") { fail SlfProblem { line, reason: :sublattice } }
  if flaw is some(reason) { fail SlfProblem { line, reason } }
  if kind is :node and fields.get("L") is not none { fail SlfProblem { line, reason: :sublattice } }
  fields
}

fn read_header(lines: [Str]) -> Header fails SlfProblem {
  var fields = Fields.new()
  for index, text in lines {
    if kind_of(text) is :header { fields.append(fields_of(text, index + 1, :header)) }
  }

  Header {
    node_count: fields.required("N").count(),
    link_count: fields.required("L").count(),
    fields,
  }
}

fn check_time_scale(header: Fields) fails SlfProblem {
  for field in header.all_named("tscale") {
    if not keeps_seconds(field.text()) { fail field.problem(:bad_time_scale) }
  }
}

fn read_node(fields: Fields, line: Int) -> Numbered<SlfNode> fails SlfProblem {
  if fields.first_named(is_term) is some(term) { fail term.problem(:score_on_node(term.name)) }

  number = fields.required("I").int()
  node = SlfNode { position: fields.required("t").milliseconds(), word: fields.word() }
  Numbered { number, line, item: node }
}

fn read_link(fields: Fields, line: Int) -> Numbered<SlfLink> fails SlfProblem {
  number = fields.required("J").int()
  link = SlfLink {
    from: fields.required("S").int(),
    to: fields.required("E").int(),
    word: fields.word(),
    acoustic: fields.float("a") else 0.0,
    language: fields.float("l") else 0.0,
    pronunciation: fields.float("r") else 0.0,
  }

  Numbered { number, line, item: link }
}

fn is_term(name: Str) -> Bool { name is "a" | "l" | "r" }

fn is_unread_score(name: Str) -> Bool { name is "p" | "n" | "ngram" }

// What scores the links have had so far. `:only_unread` has the first line with one.
type Scores = absent | only_unread(Int) | used

fn Scores.after(self, link: Fields) -> Scores {
  if self is :used or link.first_named(is_term) is not none { return :used }
  if self is :absent and link.first_named(is_unread_score) is some(unread) {
    return :only_unread(unread.line)
  }

  self
}

// Sorts the entries, and checks that each number below `count` is there exactly once.
fn in_order<T: Owned>(
  take entries: List<Numbered<T>>,
  count: Int,
  part: SlfPart,
) -> List<Numbered<T>> fails SlfProblem {
  claim if succeeds and count >= 0 { result.size == count and old entries.size == count }

  if entries.first_where(entry => not 0 <= entry.number < count) is some(entry) {
    fail SlfProblem { line: entry.line, reason: :out_of_range(part, entry.number) }
  }

  // The sort is stable, so it's the later of two lines that's blamed.
  entries.sort_by_int(entry => entry.number)
  for at, entry in entries {
    invariant every done in 0..at { entries[done].number >= done }

    if at > 0 and entry.number == entries[at - 1].number {
      fail SlfProblem { line: entry.line, reason: :repeated(part, entry.number) }
    }
  }

  for number in 0..count {
    invariant number <= entries.size

    if entries.get(number)?.number != number {
      fail SlfProblem { line: none, reason: :missing(part, number) }
    }
  }

  entries
}
