// What a caller can choose when SLF text is read.

pub data SlfOptions {
  // The words that are silences. `!NULL` always is.
  markers: List<Text> = ["<s>", "</s>", "<sil>", "<eps>", "!SENT_START", "!SENT_END"],

  // Each of these overrides the header's field of the same name.
  acscale: F64? = none,
  lmscale: F64? = none,
  prscale: F64? = none,
  wdpenalty: F64? = none,

  // Every score is divided by this, which by default is the `lmscale` in use.
  divisor: F64? = none,
}
