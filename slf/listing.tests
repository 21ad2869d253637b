const small = """
  N=2
  L=1
  I=1 t=0.5 W=yes
  J=0 S=0 E=1 a=-1 r=-3
  I=0 t=0

  """

fn refusal(before: Str, after: Str) -> Text {
  expect small.count(before) == 1
  _ = Listing.read(small.replace(before, after)) catch problem { return "{problem}" }
  "accepted"
}

test "nodes and links come in any order, and keep their lines" {
  listing = Listing.read(small)
  expect listing.nodes == [
    Numbered { number: 0, line: 5, item: SlfNode { position: 0, word: none } },
    Numbered { number: 1, line: 3, item: SlfNode { position: 500, word: "yes" } },
  ]

  link = SlfLink { from: 0, to: 1, word: none, acoustic: -1.0, language: 0.0, pronunciation: -3.0 }

  expect listing.links == [Numbered { number: 0, line: 4, item: link }]
}

test refusal {
  "N=2", "\u{feff}N=2"                   => "accepted"
  "I=0", " \t\r\n\n# \"note\n  #\n\tI=0" => "accepted"
  "r=-3", "t=x N=x L=x I=x"              => "accepted"
  "W=yes", "S=x p=x J=x"                 => "accepted"
  "t=0\n", "t=0"                         => "line 5: the last line has no line ending, so the text may be cut short"
  "t=0\n", "t=0\r"                       => "line 5: the last line has no line ending, so the text may be cut short"
  "t=0\n", "t=0\n#"                      => "line 6: the last line has no line ending, so the text may be cut short"
  "N=2", ""                              => "N is missing"
  "L=1", ""                              => "L is missing"
  "L=1", "L=1 NODES=2"                   => "line 2: N is given twice"
  "N=2", "N=-2"                          => "line 1: N isn't a number of the right kind, or is out of range"
  "L=1", "L=1.0"                         => "line 2: L isn't a number of the right kind, or is out of range"
  "N=2", "SUBLAT=inner N=2"              => "line 1: sublattices aren't supported"
  "N=2", "N=2 SUBLAT=\"inner"            => "line 1: sublattices aren't supported"
  "r=-3", "SUBLAT=a SUBLAT=b c"          => "line 4: sublattices aren't supported"
  "r=-3", "c SUBLAT=a"                   => "line 4: a field isn't written as name=value"
  "W=yes", "W=\"yes"                     => "line 3: the quotes in W don't close where its value ends"
  "W=yes", "W=a SUBLAT=b"                => "line 3: sublattices aren't supported"
  "W=yes", "L=inner c"                   => "line 3: a field isn't written as name=value"
  "W=yes", "L=a L=b"                     => "line 3: L is given twice"
  "W=yes", "r=1 a=1 a=1"                 => "line 3: a node has the score r, which would be lost"
  "W=yes", "L=inner"                     => "line 3: sublattices aren't supported"
  "W=yes", "LINKS=inner"                 => "line 3: sublattices aren't supported"
  "I=0", "\n#\nbase=10\nI=0"             => "line 7: after the header, a line has to begin with I or J"
  "I=0 t=0", "t=0 I=0"                   => "line 5: after the header, a line has to begin with I or J"
  "t=0.5", ""                            => "line 3: t is missing"
  "t=0.5", "t=1e99"                      => "line 3: t isn't a number of the right kind, or is out of range"
  "S=0", ""                              => "line 4: S is missing"
  "E=1", ""                              => "line 4: E is missing"
  "a=-1", "J=0"                          => "line 4: J is given twice"
  "I=1", "I=2"                           => "line 3: the header's count leaves no room for node 2"
  "J=0", "J=-1"                          => "line 4: the header's count leaves no room for link -1"
  "I=0", "I=1"                           => "line 5: node 1 is given twice"
  "I=0", "J=0 S=0 E=1\nI=0"              => "line 5: link 0 is given twice"
  "I=0 t=0", ""                          => "node 0 is missing, so the text may be cut short"
  "L=1", "L=9223372036854775807"         => "link 1 is missing, so the text may be cut short"
}
