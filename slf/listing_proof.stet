// The proof that text which is cut short isn't accepted. None of this is compiled.

part of listing

// Whether its last line is finished, and it has as many node and link lines as its header says.
pub spec fn is_complete(text: Str) -> Bool {
  lines = text.lines()
  header_size = lines.find_where(is_in_body) else lines.size
  text.bytes.last() == '\n'
    and read_header(lines[..header_size]) returns header
    and lines.count(is_in_body) == header.node_count + header.link_count
}

pub spec fn has_body(text: Str) -> Bool { text.lines().any(is_in_body) }

// Whether `cut` has whole lines of `text`, among which are all of its node and link lines.
pub spec fn keeps_the_body(cut: Str, text: Str) -> Bool {
  cut.bytes.last() == '\n'
    and cut.lines().size <= text.lines().size
    and cut.lines() == text.lines()[..cut.lines().size]
    and every line in text.lines()[cut.lines().size..] { not is_in_body(line) }
}

pub proof fn complete_start_keeps_the_body(cut: Str, text: Str) {
  require text.bytes.starts_with(cut), is_complete(text), is_complete(cut), has_body(cut)

  claim keeps_the_body(cut, text)

  lines_join(cut.bytes, text.bytes[cut.size..])
}

proof fn lines_join(first: [u8], second: [u8]) {
  require first.size == 0 or first[first.size - 1] == '\n'

  decreases first.size

  claim (first + second).line_list() == first.line_list() + second.line_list()

  if first.size == 0 { return }
  end = first.find_or_end('\n')
  lines_join(first[end + 1..], second)
}
