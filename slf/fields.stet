// The `name=value` fields that SLF's lines are made of.

import ./problem { SlfProblem, SlfReason }
import ./times { to_milliseconds }

internal const blanks = ascii_set(" \t")
const name_ends = ascii_set("= \t")

// The word of a link that has none.
internal const null_word = "!NULL"

// Its value is as it was written, apart from any quotes. Only known fields are ever decoded.
internal data Field { name: Str, written: [u8], line: Int }

// The fields of one node or link, or of the whole header. `line` is blamed for one that's missing.
internal type Fields { all: List<Field>, line: Int? }

internal fn Fields.new() -> Fields { Fields { all: [], line: none } }

internal fn Fields.append(edit self, take more: Fields) {
  from more

  @all.append(more.all)
}

// Each call looks at every field, so a line with many unknown ones takes no more than its length.
internal fn Fields.get(self, name: Str) -> Field? fails SlfProblem {
  var found: Field? = none
  for field in @all {
    if field.name != name { continue }
    if found is not none { fail field.problem(:repeated_field(name)) }
    found = field
  }

  found
}

// Unlike `get`, these three don't mind if a field is repeated.
internal fn Fields.has(self, name: Str) -> Bool { @all.any(field => field.name == name) }

internal fn Fields.first_named(self, is_wanted: fn(Str) -> Bool) -> Field? {
  @all.first_where(field => is_wanted(field.name))
}

internal fn Fields.all_named(self, name: Str) -> List<Field> {
  @all.filter(field => field.name == name)
}

internal fn Fields.required(self, name: Str) -> Field fails SlfProblem {
  @get(name) else fail SlfProblem { line: @line, reason: :missing_field(name) }
}

internal fn Fields.float(self, name: Str) -> F64? fails SlfProblem { (try @get(name)).float() }

internal fn Fields.word(self) -> Text? fails SlfProblem { (try @get("W")).text() }

// Cuts a line up, as far as it can. If a field is badly written, it also returns why. That field is
// then the last, with no value, or is left out if it has no name.
internal fn split(text: Str, line: Int) -> (Fields, SlfReason?) {
  var fields = Fields { all: [], line }, rest = text.bytes.trim_start_chars(blanks)
  while not rest.is_empty() {
    decreases rest.size

    size = rest.find_in_or_end(name_ends)
    if size == 0 or rest.get(size) != '=' { return (fields, :not_a_field) }
    name = short_name(rest[..size].utf8() else panic("text that's cut at ASCII is still UTF-8"))
    (written, after) = cut_value(rest[size + 1..], name) catch flaw {
      fields.all.push(Field { name, written: [], line })
      return (fields, flaw)
    }

    fields.all.push(Field { name, written, line })
    rest = after.trim_start_chars(blanks)
  }

  (fields, none)
}

fn short_name(name: Str) -> Str {
  match name {
    "NODES" => "N"
    "LINKS" => "L"
    "time" => "t"
    "WORD" => "W"
    "START" => "S"
    "END" => "E"
    "acoustic" => "a"
    "language" => "l"
    else => name
  }
}

// Returns the value that the text starts with, without its quotes, and what follows it.
fn cut_value(text: [u8], name: Str) -> ([u8], [u8]) fails SlfReason {
  claim if succeeds { result.1.size <= text.size }

  // Without quotes, a value never takes in something that could be the next field.
  claim if succeeds and text.first() != '"' {
    every j, byte in result.0 {
      if byte == '=' {
        every i in 0..j { result.0[i] != ' ' and result.0[i] != '\t' }
      }
    }
  }

  inside = text.strip_prefix("\"") else {
    size = find_unescaped(text, blanks) else fail :bad_escape(name)
    value = text[..size]

    // Any blank here is escaped, but its backslash may have been meant as the end of the value.
    if value[value.find_in_or_end(blanks)..].has('=') { fail :ambiguous_escape(name) }
    return (value, text[size..])
  }

  size = find_unescaped(inside, "\"") else fail :bad_escape(name)
  after = inside[size..].strip_prefix("\"") else fail :bad_quotes(name)
  if after.first() is some(next) and not blanks.has(next) { fail :bad_quotes(name) }
  (inside[..size], after)
}

// Returns where the first of the stops is, or else the text's size. It's none if the text ends in
// the middle of an escape.
fn find_unescaped(text: [u8], stops: AsciiSet) -> Size? {
  claim if result is some(at) { at <= text.size }

  var is_escaped = false
  for at, byte in text {
    if not is_escaped and stops.has(byte) { return at }
    is_escaped = not is_escaped and byte == '\\'
  }

  if is_escaped { none } else { text.size }
}

internal fn Field.problem(self, take reason: SlfReason) -> SlfProblem {
  SlfProblem { line: @line, reason }
}

internal fn Field.text(self) -> Text fails SlfProblem {
  unescaped(@written) else fail @problem(:bad_escape(@name))
}

internal fn Field.int(self) -> Int fails SlfProblem {
  if @written.to_int() is some(plain) { return plain }  // It has no escapes to decode.
  @text().to_int() else fail @problem(:bad_number(@name))
}

internal fn Field.count(self) -> Int fails SlfProblem {
  count = @int()
  if count < 0 { fail @problem(:bad_number(@name)) }
  count
}

internal fn Field.milliseconds(self) -> Int fails SlfProblem {
  to_milliseconds(@text()) else fail @problem(:bad_number(@name))
}

// `to_float` refuses a number that isn't finite.
internal fn Field.float(self) -> F64 fails SlfProblem {
  @text().to_float() else fail @problem(:bad_number(@name))
}

fn unescaped(written: [u8]) -> Text? {
  var bytes = List<u8>(), rest = written
  while rest.find('\\') is some(at) {
    decreases rest.size

    bytes.extend(rest[..at])
    escape = rest[at + 1..]
    if escape.size >= 3 and escape[..3].parse_digits(8) is some(code) {
      bytes.push(try u8.of(code))
      rest = escape[3..]
    } else {
      bytes.push(try escape.first())
      rest = escape[1..]
    }
  }

  bytes.extend(rest)
  bytes.into_text()
}

// Appends a value so that it reads back the same. A single quote is escaped for HTK's own tools,
// which would take it to open quotes.
internal fn add_escaped(edit out: Text, value: Str) {
  for char in value.chars {
    match char {
      '\\' | '"' | '\'' => out.add("\\{char}")
      '\0'..=' ' | '\x7f' => out.add("\\{Int(char).to_radix(8, width: 3)}")
      else => out.push_char(char)
    }
  }
}
