// How large things are on the map. A bead and a road are measured by the same formula, so a parcel
// fits a road just when it looks as if it does.
import ./kinds { Gauge }
import ./way { pace_length }

const radius_per_letter: F32 = 0.95
const bare_radius: F32 = 3

// A town's square is drawn with a rim this wide around it.
pub const square_rim: F32 = 4

pub fn radius_of(thickness: F32) -> F32 { bare_radius + radius_per_letter * thickness }

pub fn half_width(gauge: Gauge) -> F32 { radius_of(F32(gauge.width)) + 1.5 }

// How many paces apart two pieces have to stay on a road of this width, if they aren't to touch.
pub fn headway(width: Int) -> Int {
  (2 * radius_of(F32(width)) / pace_length).to_int_clamped() + 3
}
