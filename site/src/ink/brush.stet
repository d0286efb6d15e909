import ./soak { Dwell }

pub table Brush | label: Str | radius: Int {
  fine          | "Fine"     | 12_000
  medium        | "Medium"   | 26_000
  broad         | "Broad"    | 46_000
}

// How far ink has spread in a layer that has soaked for this long.
pub fn Brush.spread(self, soaked_for: Dwell) -> Int {
  claim 0 < result <= @widest_spread()

  percent = 55 + min(soaked_for, 300) / 6 + min(soaked_for, 3000) / 24
  @radius * percent / 100
}

pub fn Brush.widest_spread(self) -> Int { @radius * 230 / 100 }

// A lower layer has never soaked for longer, so its blot can't reach past the one that fed it.
pub proof fn a_deeper_blot_is_no_wider(brush: Brush, shorter: Dwell, longer: Dwell) {
  require shorter <= longer

  claim brush.spread(shorter) <= brush.spread(longer)
}
