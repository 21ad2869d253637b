// Converts between SLF's seconds and whole milliseconds. It works on the digits, since a float
// would lose the last millisecond of a large position, and put 0.5005 nearer to 500 than to 501.

import decimal

// Half a millisecond goes away from zero. It's none if the text isn't a number, or is out of range.
internal fn to_milliseconds(seconds: Str) -> Int? {
  written = try decimal.split(seconds)
  (digits, scale) = written.significant()
  if digits.is_empty() { return 0 }

  // How many digits the milliseconds have before their point. No Int has more than 19.
  whole_size = digits.size + scale + 3
  if whole_size > 19 { return none }
  if whole_size < 0 { return 0 }

  padded = "0{digits}".pad_end(whole_size + 2, '0').into_bytes()
  whole = i128(try padded.first_items(whole_size + 1).to_u64())
  rounded = if padded.get(whole_size + 1) is some('5'..='9') { whole + 1 } else { whole }
  Int.of(if written.is_negative { -rounded } else { rounded })
}

// Whether a header's `tscale` leaves its times in seconds, by being exactly 1.
internal fn keeps_seconds(tscale: Str) -> Bool {
  written = decimal.split(tscale) else return false
  (digits, scale) = written.significant()
  not written.is_negative and digits == "1" and scale == 0
}

internal fn to_seconds(milliseconds: Int) -> Text { decimal.text(milliseconds, 3) }
