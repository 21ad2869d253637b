// Reads SLF text as a caller would.

import lattices { Index, Lattice, SlfOptions, SlfProblem }
import ./answers { hits_of }
import ./slf_samples {
  edited, expect_answers_of_a, expect_answers_of_b, expect_answers_of_c, text_a, text_b, text_c,
}

fn new_york(text: Str, options: SlfOptions = SlfOptions {}) -> List<Text> {
  hits_of(Lattice.from_slf(text, options), ["new", "york"])
}

test "links take their words from nodes, with either line ending and either separator" {
  lattice = Lattice.from_slf(text_a.replace("\n", each("\n", "\r\n")).replace(" ", each(" ", "\t")))
  expect_answers_of_a(lattice)
  expect lattice.best_transcript().map(word => word.arc) == [4]
}

test "links may have their own words, and come in any order" {
  lattice = Lattice.from_slf(text_b)
  expect_answers_of_b(lattice)
  expect lattice.words().map(word => word.arc) == [0, 1, 2, 3]
}

test "the header and the caller decide how scores are combined" {
  expect new_york(text_a, SlfOptions { divisor: 1.0 }) == ["100-1005 0.0067"]
  expect new_york(text_a, SlfOptions { lmscale: 20.0 }) == ["100-1005 0.6792"]
  expect new_york(text_a, SlfOptions { wdpenalty: 0.0 }) == ["100-1005 0.6225"]
  expect new_york("base=10\n{text_a}") == ["100-1005 0.2403"]
}

test "the caller chooses the markers, but !NULL is always a silence" {
  lattice = Lattice.from_slf(text_a, SlfOptions { markers: [] })
  expect hits_of(lattice, ["new", "york"]) == []
  expect hits_of(lattice, ["new", "<sil>", "york"]) == ["100-1005 0.3775"]
  expect new_york(edited(text_a, "<sil>", "um"), SlfOptions { markers: ["um"] })
    == ["100-1005 0.3775"]
  expect new_york(edited(text_a, "<sil>", "!NULL"), SlfOptions { markers: [] })
    == ["100-1005 0.5000"]
}

test "a marker pays the penalty, and a link with no word or with !NULL doesn't" {
  marker = each("<s>", "</s>", "<sil>", "<eps>", "!SENT_START", "!SENT_END")
  expect new_york(edited(text_a, "<sil>", marker)) == ["100-1005 0.3775"]
  expect new_york(edited(text_a, "W=<sil>", "")) == ["100-1005 0.5000"]
  expect new_york(edited(text_a, "a=-30", "a=-30 W=!NULL")) == ["100-1005 0.5000"]
}

test "the header has to name the end, or the start, if two nodes could be it" {
  larger = edited(text_a, "N=7 L=7", "N=8 L=8")
  two_ends = "{larger}I=7 t=0.30 W=knew\nJ=7 S=1 E=7 a=-1\n"
  expect Lattice.from_slf(two_ends) fails SlfProblem { line: none, reason: :several_ends(6, 7) }

  lattice = Lattice.from_slf("end=6\n{two_ends}")
  expect_answers_of_a(lattice)
  expect lattice.best_transcript().map(word => word.arc) == [4] and not lattice.contains(["knew"])

  two_starts = "{larger}I=7 t=0.30\nJ=7 S=7 E=2\n"
  expect Lattice.from_slf(two_starts) fails SlfProblem { line: none, reason: :several_starts(0, 7) }
  expect_answers_of_a(Lattice.from_slf("start=0\n{two_starts}"))
}

test "the start node may have a silence, but no other word" {
  expect Lattice.from_slf(edited(text_a, "W=!NULL", "W=hello")) fails SlfProblem {
    line: 4,
    reason: :word_on_start,
  }

  expect Lattice.from_slf("start=2\n{text_a}") fails SlfProblem { line: 7, reason: :word_on_start }
  expect_answers_of_a(Lattice.from_slf("start=1\n{text_a}"))
  expect Lattice.from_slf("start=1\n{text_a}", SlfOptions { markers: [] }) fails SlfProblem {
    line: 6,
    reason: :word_on_start,
  }
}

fn refusal(text: Str) -> SlfProblem {
  _ = Lattice.from_slf(text) catch problem { return problem }
  panic("it was accepted")
}

test "bad text is refused at the line that's to blame" {
  expect refusal(edited(text_a, "a=-200", "a=-2oo"))
    == SlfProblem { line: 12, reason: :bad_number("a") }
  expect refusal(edited(text_a, "J=5", "J=4"))
    == SlfProblem { line: 16, reason: :repeated(:link, 4) }
  expect refusal(text_a + text_a) == SlfProblem { line: 18, reason: :late_header }
  expect refusal(edited(text_a, "N=7", "N=1000000000"))
    == SlfProblem { line: none, reason: :missing(:node, 7) }

  expect refusal("") == SlfProblem { line: none, reason: :missing_field("N") }
}

test "a tscale has to be the number 1" {
  expect_answers_of_c(Lattice.from_slf(text_c))
  for one in ["1", "1.0", "+1.", "10e-1", `"1"`, `\061`, "1 tscale=1"] {
    expect_answers_of_c(Lattice.from_slf(edited(text_c, "lmscale=10", "lmscale=10 tscale={one}")))
  }

  other = each("0.01", "10", "0", "-1", "1.00000000000000000001", "nan", "", "one", "1 tscale=2")
  expect refusal(edited(text_c, "lmscale=10", "lmscale=10 tscale={other}"))
    == SlfProblem { line: 1, reason: :bad_time_scale }

  expect refusal(edited(text_c, "L=3", "L=3 tscale={other}")).line == 2
  expect_answers_of_c(Lattice.from_slf(edited(text_c, "t=0.3", "t=0.3 tscale={other}")))
}

test "a node can't have a score" {
  name = each("a", "acoustic", "l", "language", "r")
  expect refusal(edited(text_c, "t=0.3", "t=0.3 {name}={each("-9", "0", "x")}"))
    == SlfProblem { line: 4, reason: :score_on_node(name.first_bytes(1)) }

  expect_answers_of_c(Lattice.from_slf(edited(text_c, "t=0.3", "t=0.3 v=-9 p=0.1 n=-9")))
}

test "p, n and ngram can't be the only scores, and the first line with one is blamed" {
  expect refusal(edited(text_c, "a=-1", "p=0.1").replace("a=-3", "p=0.9")).line == 6

  text = edited(text_c, " a=-1", "").replace("a=-3", each("p=0.9", "n=-3", "ngram=-3"))
  expect refusal(text) == SlfProblem { line: 8, reason: :unread_scores }
  expect refusal(text.replace("L=3", "L=4") + "J=3 S=0 E=2 p=0.1\n").line == 8
  expect refusal(text.replace("L=3\n", "L=4\nJ=3 S=0 E=2 p=0.1\n")).line == 3
}

test "p, n and ngram are ignored if any link has a, l or r, even of 0" {
  expect_answers_of_c(Lattice.from_slf(edited(text_c, "W=york", "W=york p=0.9 n=-5")))

  name = each("a", "acoustic", "l", "language", "r")
  expect new_york(edited(text_c, "a=-1", "p=x p=0.1").replace("a=-3", "{name}=0"))
    == ["0-900 0.5000"]
}

test "a text may have no scores at all" {
  expect new_york(edited(text_c, " a=-1", "").replace(" a=-3", "")) == ["0-900 0.5000"]
}

test "a value that ends in a backslash doesn't swallow the next field" {
  blank = each(" ", "\t")
  expect refusal(edited(text_c, "lmscale", `lmname=C:\lm\` + "{blank}lmscale")).line == 1
  expect_answers_of_c(
    Lattice.from_slf(edited(text_c, "lmscale", `lmname=C:\\lm\\` + "{blank}lmscale"))
  )
  expect refusal(edited(text_c, "W=newark", each(`W=\`, `W=a\ b=c`)))
    == SlfProblem { line: 8, reason: :ambiguous_escape("W") }
}

test "a backslash or a space in a word is still read where it can only mean one thing" {
  (field, word) = each(
    (`W=\\`, `\`),
    (`W=new\ ark`, "new ark"),
    (`W=a=b\ c`, "a=b c"),
    (`W="a\ b=c"`, "a b=c"),
    (`W=a\040b=c`, "a b=c"),
    (`W=a\ b\075c`, "a b=c"),
  )

  lattice = Lattice.from_slf(edited(text_c, "W=newark", field))
  for found in [lattice, Lattice.from_slf(lattice.to_slf())] {
    expect hits_of(found, [word]) == ["0-900 0.4502"]
    expect found.words().map(said => said.text) == ["new", "york", word]
  }
}

test "text that's cut short at any character is refused" {
  text = each(text_a, text_b).replace("\n", each("\n", "\r\n"))
  for size in 0..text.size { expect Lattice.from_slf(text.first_bytes(size)) fails }
}

test "a cycle is refused as one, even if it leaves no node to be the start or the end" {
  node = each(3, 0, 6)
  expect refusal(edited(text_a, "L=7", "L=8") + "J=7 S={node} E={node}\n")
    == SlfProblem { line: none, reason: :lattice(:cycle([node])) }
}

test refusal {
  edited(text_a, "t=0.45", "t=0.30")         => SlfProblem { line: 13, reason: :lattice(:goes_backward(2)) }
  edited(text_a, "a=-50", "a=-1e30")         => SlfProblem { line: 11, reason: :lattice(:huge_weight(0)) }
  edited(text_a, "l=-4.5", "l=-1e308")       => SlfProblem { line: 15, reason: :lattice(:bad_weight(4)) }
  edited(text_a, "W=york", "W=")             => SlfProblem { line: 14, reason: :lattice(:empty_word(3)) }
  edited(text_a, "a=-30", `W=""`)            => SlfProblem { line: 13, reason: :lattice(:empty_word(2)) }
  edited(text_a, "E=5", "E=7")               => SlfProblem { line: 15, reason: :lattice(:no_such_node(7)) }
  edited(text_a, "S=5", "S=-1")              => SlfProblem { line: 17, reason: :lattice(:no_such_node(-1)) }
  edited(text_a, "N=7", "N=7 end=7")         => SlfProblem { line: 3, reason: :lattice(:no_such_node(7)) }
  edited(text_a, "N=7", "N=7 start=3 end=5") => SlfProblem { line: none, reason: :lattice(:no_path) }
  "N=0 L=0\n"                                => SlfProblem { line: none, reason: :lattice(:no_such_node(0)) }
  text_b.replace("t=0.2996", "t=-1")         => SlfProblem { line: 5, reason: :lattice(:goes_backward(0)) }
}

test "a huge cost that some path avoids is accepted" {
  lattice = Lattice.from_slf(edited(text_a, "a=-585", "a=-1e30"))
  expect hits_of(lattice, ["new", "york"]) == ["100-1005 1.0000"]
  expect hits_of(lattice, ["newark"]) == ["100-1005 0.0000"]
}

test "one node makes a lattice with no words" {
  expect Lattice.from_slf("N=1 L=0\nI=0 t=0\n").words() == []
}

test "a word is the same word, whichever nodes and links give it" {
  lattice =
    Lattice.from_slf(edited(text_a, "W=newark", "W=york").replace("l=-2\n", "l=-2 W=yor\\153\n"))
  expect hits_of(lattice, ["york", "york"]) == ["100-1005 0.3775"]
  expect lattice.words().map(word => word.text) == ["york", "york", "york"]
}

// Two links take "new" from one node, and one into the node with "york" has a word of its own.
const mixed_text = """
  N=4 L=5
  I=0 t=0
  I=1 t=0.3 W=new
  I=2 t=0.9 W=york
  I=3 t=0.9
  J=0 S=2 E=3
  J=1 S=0 E=2 W=newark l=-3
  J=2 S=0 E=1 l=-1
  J=3 S=0 E=1 l=-2
  J=4 S=1 E=2

  """

fn numbered_words(lattice: Lattice) -> List<Text> {
  lattice.words().map(word => "{word.arc} {word.text} {word.probability.to_fixed(4)}")
}

fn located(index: Index, phrase: Str) -> List<Text> {
  index.search(phrase).locations.map(at => {
    "{at.document} {at.span.start}-{at.span.end} {at.probability.to_fixed(4)}"
  })
}

test "words from nodes and from links are kept through pruning, and found in an index" {
  whole = Lattice.from_slf(mixed_text)
  expect numbered_words(whole)
    == ["2 new 0.6652", "3 new 0.2447", "1 newark 0.0900", "4 york 0.9100"]

  pruned = whole.pruned(beam: 1.5)
  expect numbered_words(pruned) == ["2 new 0.7311", "3 new 0.2689", "4 york 1.0000"]

  var index = Index.new()
  index.add("whole", whole)
  index.add("pruned", pruned)
  expect located(index, "new york") == ["pruned 0-900 1.0000", "whole 0-900 0.9100"]
  expect located(index, "newark") == ["whole 0-900 0.0900"]
  expect index.add("whole", whole) fails problem
    and "{problem}" == "the index already has a document named whole"
}

test "a link keeps its node's word when an earlier link that takes it is on no path" {
  text = "start=0\n" + edited(mixed_text, "N=4", "N=5").replace("J=2 S=0", "I=4 t=0\nJ=2 S=4")
  expect numbered_words(Lattice.from_slf(text))
    == ["3 new 0.7311", "1 newark 0.2689", "4 york 0.7311"]
}

test "an empty word is blamed on the first link that takes it, ahead of any later fault" {
  text = edited(mixed_text, "W=new\n", "W=\n")
  (before, after) = each(
    ("J=4 S=1", "J=4 S=9"),
    ("l=-1", "l=1e308 a=1e308"),
    ("N=4", "N=4 end=9"),
    ("J=0 S=2", "J=0 S=0"),
    ("I=0 t=0", "I=0 t=0 W=a"),
  )

  expect refusal(edited(mixed_text, before, after)).reason is not :lattice(:empty_word(_))
  expect refusal(edited(text, before, after))
    == SlfProblem { line: 8, reason: :lattice(:empty_word(2)) }
}

test "an empty word on a node is accepted if no link takes it" {
  text = edited(mixed_text, "W=york", "W=").replace("J=4", "J=4 W=york")
  expect new_york(text) == ["0-900 0.9100"]
}

fn message(text: Str) -> Text { "{refusal(text)}" }

test message {
  "N=1 L\n"                             => "line 1: a field isn't written as name=value"
  "N=\"1\n"                             => "line 1: the quotes in N don't close where its value ends"
  "N=\\777\n"                           => "line 1: N has an escape that's unfinished or doesn't give UTF-8"
  "x=\\ N=0\n"                          => "line 1: x has an escaped space or tab and then =, so it may have swallowed the next field"
  "N=0 L=0 base=1\n"                    => "line 1: the base has to be more than 1"
  "N=0 L=0 lmscale=0\n"                 => "line 1: the divisor, which by default is lmscale, has to be more than 0"
  "N=2 L=0\nI=0 t=0\nI=1 t=0\n"         => "node 0 or 1 could be the start, so the header has to name it"
  "N=2 L=0 start=0\nI=0 t=0\nI=1 t=0\n" => "node 0 or 1 could be the end, so the header has to name it"
  "N=1 L=0\nI=0 t=0 W=a\n"              => "line 2: the start node has a word that isn't a silence, which would be lost"
  "N=0 L=0 tscale=0.01\n"               => "line 1: tscale has to be 1, since times are read as seconds"
  "N=1 L=0\nI=0 t=0 acoustic=-1\n"      => "line 2: a node has the score a, which would be lost"
  "N=1 L=1\nI=0 t=0\nJ=0 S=0 E=0 p=1\n" => "line 3: p, n and ngram aren't read, and no link has a score in a, l or r"
  edited(text_a, "t=0.45", "t=0.30")    => "line 13: arc 2 ends at an earlier position than it starts"
}
