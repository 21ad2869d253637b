// The fields of line 7, which has to be written properly.
fn fields_on(line: Str) -> Fields {
  (fields, flaw) = split(line, 7)
  if flaw is some(reason) { fail SlfProblem { line: 7, reason } }
  fields
}

fn value_of(line: Str, name: Str) -> Text { fields_on(line).required(name).text() }

fn refusal(line: Str) -> SlfReason? {
  _ = value_of(line, "W") catch problem {
    expect problem.line == 7
    return problem.reason
  }

  none
}

test value_of {
  "W=new", "W"                         => "new"
  " \ta=-1 \t W=new\tl=2 ", "W"        => "new"
  `W="new york" a=1`, "W"              => "new york"
  `x="a W=b" W=c`, "W"                 => "c"
  `W='em`, "W"                         => "'em"
  `W=5"=b#`, "W"                       => `5"=b#`
  `W= a=1`, "W"                        => ""
  `W=""`, "W"                          => ""
  `W=caf\303\251`, "W"                 => "café"
  `W="caf\303\251 \"au\" lait\\"`, "W" => `café "au" lait\`
  `W=new\ york`, "W"                   => "new york"
  `W=\"a\\101\n\é`, "W"                => `"a\101né`
  `W=\1011\12x\189\12`, "W"            => "A112x18912"
}

test "a long name means the same as the short one" {
  line = "NODES=N LINKS=L time=t WORD=W START=S END=E acoustic=a language=l"
  name = each("N", "L", "t", "W", "S", "E", "a", "l")
  expect value_of(line, name) == name
}

test refusal {
  "a=1"            => :missing_field("W")
  "w=a"            => :missing_field("W")
  "W=a W=a"        => :repeated_field("W")
  "W=a x=1 WORD=b" => :repeated_field("W")
  "W=a b"          => :not_a_field
  "W =a"           => :not_a_field
  "W=a =b"         => :not_a_field
  `W="a b`         => :bad_quotes("W")
  `W="a\"`         => :bad_quotes("W")
  `W="a"b=c`       => :bad_quotes("W")
  `W=a x="b`       => :bad_quotes("x")
  `W=a\`           => :bad_escape("W")
  `W=\400`         => :bad_escape("W")
  `W=caf\351`      => :bad_escape("W")
  `W=a\ b\ c=d`    => :ambiguous_escape("W")
  `x=\ W=a`        => :ambiguous_escape("x")
}

test "a line is cut up as far as its first badly written field, whatever the fields mean" {
  (line, names, flaw): (Str, Str, SlfReason?) = each(
    ("W=a SUBLAT=b", "W SUBLAT", none),
    (`W=a x="b y=c`, "W x", :bad_quotes("x")),
    ("W=a x y=c", "W", :not_a_field),
  )

  (fields, found) = split(line, 7)
  expect fields.all.map(field => field.name).join(" ") == names and found == flaw
}

test "an unknown field is ignored, even if it's repeated or isn't UTF-8" {
  expect value_of(`p=nan p=caf\351 W=a`, "W") == "a"
}

// Each field's name and value, or none if the line is refused.
fn reading_of(line: Str) -> List<(Text, Text)>? {
  fields = fields_on(line) catch _ { return none }
  fields.all.map(field => ("{field.name}", field.text()))
}

test "a line is read only if it has the same fields whether or not its backslashes are escapes" {
  parts = ["b", "=", `\=`, `\\`, " y=", `\ `, "\\\t"]
  in_octal = ["b", "=", `\=`, `\\`, " y=", `\040`, `\011`]
  name = each("W", "unknown")
  for number in 0..parts.size.pow(5) {
    chosen = List.filled_by(5, place => number / parts.size.pow(place) % parts.size)
    line = "{name}={chosen.map(at => parts[at]).join("")}"
    if_escapes = reading_of("{name}={chosen.map(at => in_octal[at]).join("")}")
    count_if_not = line.words().filter(piece => piece.has('=')).size
    expect (line, reading_of(line))
      == (line, if if_escapes?.size == count_if_not { if_escapes } else { none })
  }
}

test "a number may be quoted or escaped, and has to be finite" {
  fields = fields_on(`a="-1.5e2" l=\0552 S=3`)
  expect fields.float("a") == -150.0 and fields.float("l") == -2.0 and fields.float("r") is none
  expect fields.required("S").int() == 3
  expect fields.required("a").int() fails SlfProblem { line: 7, reason: :bad_number("a") }

  bad = each("", "-2oo", "inf", "-inf", "nan", "1e999", "0x10", "1,5")
  expect fields_on("a={bad}").float("a") fails SlfProblem { line: 7, reason: :bad_number("a") }
}

test "the fields of several lines each keep their own line" {
  var fields = Fields.new()
  fields.append(split("N=1", 1).0)
  fields.append(split("NODES=1", 3).0)
  expect fields.get("N") fails SlfProblem { line: 3, reason: :repeated_field("N") }
  expect fields.required("L") fails SlfProblem { line: none, reason: :missing_field("L") }
}

test "a problem gives its line, if it has one" {
  expect "{SlfProblem { line: 3, reason: :repeated_field("N") }}" == "line 3: N is given twice"
  expect "{SlfProblem { line: none, reason: :missing_field("L") }}" == "L is missing"
}
