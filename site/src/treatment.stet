// The work that can be done on probed ground, ahead of the face.

// `reach` is how many meters from the face it can get to.
pub table Treatment | label: Str | done: Str | reach: Size | hours: Size {
  drain             | "Drain"    | "Drained" | 12          | 4
  grout             | "Grout"    | "Grouted" | 8           | 8
}
