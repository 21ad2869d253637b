// SLF texts that several tests use, and the answers that they should give.

import lattices { Lattice }
import ./answers { described_words, hits_of }

// Words are on nodes.
pub const text_a = """
  VERSION=1.0
  lmscale=10 wdpenalty=-5
  N=7 L=7
  I=0 t=0.00 W=!NULL
  I=1 t=0.10 W=<s>
  I=2 t=0.40 W=new
  I=3 t=0.45 W=<sil>
  I=4 t=1.005 W=york
  I=5 t=1.005 W=newark
  I=6 t=1.20 W=</s>
  J=0 S=0 E=1 a=-50
  J=1 S=1 E=2 a=-200 l=-2
  J=2 S=2 E=3 a=-30
  J=3 S=3 E=4 a=-370 l=-0.5
  J=4 S=1 E=5 a=-585 l=-4.5
  J=5 S=4 E=6 a=-60 l=-1
  J=6 S=5 E=6 a=-60 l=-1

  """

pub const text_b = """
  # Words on links, in no order.
  NODES=3 LINKS=4 start=2 end=0
  J=3 START=1 END=0 WORD=caf\\303\\251 acoustic=-1 p=0.9
  J=1 S=2 E=1 W="new york" r=-1
  J=0 S=2 E=1 W='em language=-1
  J=2 S=1 E=0 a=-2

  I=0 time=0.6 W=bar
  I=1 t=0.2996
  I=2 t=0

  """

pub const text_c = """
  lmscale=10
  N=3 L=3
  I=0 t=0
  I=1 t=0.3
  I=2 t=0.9
  J=0 S=0 E=1 W=new a=-1
  J=1 S=1 E=2 W=york
  J=2 S=0 E=2 W=newark a=-3

  """

// Changes the one place where a text has `before`.
pub fn edited(text: Str, before: Str, after: Str) -> Text {
  expect text.count(before) == 1
  text.replace(before, after)
}

pub fn expect_answers_of_a(lattice: Lattice) {
  expect described_words(lattice.best_transcript()) == ["newark 100-1005 0.6225"]
  expect hits_of(lattice, ["new", "york"]) == ["100-1005 0.3775"]
}

pub fn expect_answers_of_b(lattice: Lattice) {
  expect described_words(lattice.words())
    == ["'em 0-300 0.5000", "new york 0-300 0.5000", "bar 300-600 0.2689", "café 300-600 0.7311"]
  expect lattice.best_transcript().map(word => word.text) == ["'em", "café"]
}

pub fn expect_answers_of_c(lattice: Lattice) {
  expect hits_of(lattice, ["new", "york"]) == ["0-900 0.5498"]
}
