import ./fields { split }

// Each term has its own decimal place, so that the digits of a score are the scales.
fn weigh(line: Str, options: SlfOptions = SlfOptions {}, has_word: Bool = true) -> F64? {
  link = SlfLink {
    from: 0,
    to: 1,
    word: none,
    acoustic: 1000.0,
    language: 100.0,
    pronunciation: 10.0,
  }

  (fields, flaw) = split(line, 2)
  expect flaw is none
  Scoring.new(fields, options).log_weight(link, has_word)
}

const header = "acscale=3 lmscale=2 prscale=5 wdpenalty=4"

test "the header gives the scales and the penalty, and lmscale is the divisor" {
  expect weigh("") == 1110.0
  expect weigh(header) == 3254.0 / 2.0
  expect weigh(header, has_word: false) == 3250.0 / 2.0
  expect weigh("{header} base=10") is some(weight) and weight.is_near(1627.0 * 2.302585093, 1e-6)
}

test "the caller can override each of them" {
  expect weigh(header, SlfOptions { acscale: 0.0 }) == 254.0 / 2.0
  expect weigh(header, SlfOptions { lmscale: 8.0 }) == 3854.0 / 8.0
  expect weigh(header, SlfOptions { prscale: 7.0 }) == 3274.0 / 2.0
  expect weigh(header, SlfOptions { wdpenalty: 0.0 }) == 3250.0 / 2.0
  expect weigh(header, SlfOptions { divisor: 1.0 }) == 3254.0
}

test "a divisor of 0 or less is refused, at the header's line if it came from there" {
  bad = each(0.0, -1.0)
  expect weigh("lmscale={bad}") fails SlfProblem { line: 2, reason: :bad_divisor }
  expect weigh(
    header,
    each(SlfOptions { lmscale: bad }, SlfOptions { divisor: bad }),
  ) fails SlfProblem { line: none, reason: :bad_divisor }

  expect weigh("lmscale={bad}", SlfOptions { lmscale: 1.0 }) == 1110.0
  expect weigh("lmscale={bad}", SlfOptions { divisor: 1.0 }) == 1010.0 + 100.0 * bad
}

test "a base of 1 or less is refused" {
  expect weigh("base={each("1", "0.5", "0", "-10")}") fails SlfProblem {
    line: 2,
    reason: :bad_base,
  }
}

test "a number that isn't finite is refused, whether it's the caller's or is overridden" {
  bad = each(F64.nan(), F64.infinity(), -F64.infinity())
  (name, options) = each(
    ("acscale", SlfOptions { acscale: bad }),
    ("lmscale", SlfOptions { lmscale: bad }),
    ("prscale", SlfOptions { prscale: bad }),
    ("wdpenalty", SlfOptions { wdpenalty: bad }),
    ("divisor", SlfOptions { divisor: bad }),
  )

  expect weigh(header, options) fails SlfProblem { line: none, reason: :bad_number(named) }
    and named == name

  expect weigh("acscale={bad}", SlfOptions { acscale: 1.0 }) fails SlfProblem {
    line: 2,
    reason: :bad_number("acscale"),
  }
}

test "a score that overflows has no weight" {
  expect weigh(each("acscale=-1e308", "acscale=1e308 prscale=-1e308", "lmscale=1e-308")) is none
}
