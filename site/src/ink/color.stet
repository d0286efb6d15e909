// Ink separates as it spreads, and leaves a paler, brighter `bleed` around its `paint`.
pub table Color | label: Str | paint: Literal | bleed: Literal {
  indigo        | "Indigo"   | "#1a2c86"      | "#3f86e866"
  crimson       | "Crimson"  | "#b80f3c"      | "#ff547866"
  marigold      | "Marigold" | "#e67e00"      | "#ffc21f80"
  jade          | "Jade"     | "#0a7560"      | "#2cc7a266"
  violet        | "Violet"   | "#64209a"      | "#c552e05c"
  soot          | "Soot"     | "#1d1b22"      | "#62607850"
}
