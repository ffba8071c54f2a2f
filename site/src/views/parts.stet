// Small views that several screens share.

// Stepping round the color wheel by the golden angle keeps neighboring titles far apart in hue.
pub fn hue_of(id: Int) -> Int { (id.floor_mod(360) * 137 + 90) % 360 }
