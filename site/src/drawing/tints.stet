import ../paper/species { Species }

// The front of the paper is this color at its heart, and blushes toward the tips.
pub const cream: Literal = "#fffaf0"

// The back is dyed all over, so that it's plain which way a layer faces.
pub data Tint { blush: Literal, back: Literal, edge: Literal }

pub table tint_of(kind: Species) -> Tint {
  :lily    => Tint { blush: "#fbdfdc", back: "#f2b3b8", edge: "#b9747e" }
  :lotus   => Tint { blush: "#ece0f7", back: "#cdb6ea", edge: "#8d75b0" }
  :star    => Tint { blush: "#fdeec2", back: "#f6d283", edge: "#b58f43" }
  :blossom => Tint { blush: "#dcedf5", back: "#a9d2e8", edge: "#6590ab" }
}
