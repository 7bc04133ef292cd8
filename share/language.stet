// The languages that the form is written in. `tag` is for HTML's `lang` attribute.
pub table Language | tag: Literal {
  tamil            | "ta"
  sinhala          | "si"
}
