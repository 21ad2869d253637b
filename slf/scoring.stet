// Combines a link's scores into one log weight.

import ./fields { Fields }
import ./listing { SlfLink }
import ./options { SlfOptions }
import ./problem { SlfProblem }

internal type Scoring {
  acscale: F64,
  lmscale: F64,
  prscale: F64,
  wdpenalty: F64,
  log_of_base: F64,
  divisor: F64,
}

// `line` is where the header gives it, if that's where it came from.
data Setting { value: F64, line: Int? }

internal fn Scoring.new(header: Fields, options: SlfOptions) -> Scoring fails SlfProblem {
  lmscale = setting(header, "lmscale", options.lmscale, 1.0)
  divisor = if options.divisor is some(value) { chosen("divisor", value) } else { lmscale }
  if divisor.value <= 0.0 { fail SlfProblem { line: divisor.line, reason: :bad_divisor } }

  Scoring {
    acscale: setting(header, "acscale", options.acscale, 1.0).value,
    lmscale: lmscale.value,
    prscale: setting(header, "prscale", options.prscale, 1.0).value,
    wdpenalty: setting(header, "wdpenalty", options.wdpenalty, 0.0).value,
    log_of_base: log_of_base(header),
    divisor: divisor.value,
  }
}

// The header's number is checked even if the caller overrides it.
fn setting(header: Fields, name: Str, choice: F64?, usual: F64) -> Setting fails SlfProblem {
  written = Setting { value: header.float(name) else usual, line: header.get(name)?.line }
  if choice is some(value) { chosen(name, value) } else { written }
}

fn chosen(name: Str, value: F64) -> Setting fails SlfProblem {
  if not value.is_finite() { fail SlfProblem { line: none, reason: :bad_number(name) } }
  Setting { value, line: none }
}

fn log_of_base(header: Fields) -> F64 fails SlfProblem {
  field = header.get("base") else return 1.0
  base = field.float()
  if base <= 1.0 { fail field.problem(:bad_base) }
  base.ln()
}

// Returns none if it overflows, since minus infinity would pass for a weight of zero.
internal fn Scoring.log_weight(self, link: SlfLink, has_word: Bool) -> F64? {
  terms = @acscale * link.acoustic + @lmscale * link.language + @prscale * link.pronunciation
  score = if has_word { terms + @wdpenalty } else { terms }
  log_weight = score / @divisor * @log_of_base
  if log_weight.is_finite() { log_weight } else { none }
}
