// The colors and the few shapes that all the shaders share.
import shading { Camera2d, Rgb, Rgba, Vec2, noise, saturate, smoothstep, srgb }
import ../map/atlas { Atlas }
import ../rules/ids { CountryId }

pub const paper = srgb(0xf7eed9)
pub const chalk = srgb(0xfffcf2)
pub const ink = srgb(0x1f2438)
pub const asphalt = srgb(0x343b54)
pub const lamplight = srgb(0xfff27a)
pub const warning = srgb(0xe8483c)
const shade = srgb(0x2a1c38)

// The part of the map that's in view, and the size of one pixel in the map's units.
pub data Lens { camera: Camera2d, pixel: F32 }

// How much of a pixel a shape covers, given the distance to its edge, which is negative inside.
pub fn Lens.cover(self, distance: F32) -> F32 { saturate(0.5 - distance / @pixel) }

// Paints over a premultiplied color.
pub fn over(beneath: Rgba, color: Rgb, amount: F32) -> Rgba { beneath.mix(color.opaque(), amount) }

// The soft shadow of a shape, to paint the shape itself over.
pub fn shadow(distance: F32, blur: F32, darkness: F32) -> Rgba {
  shade.opaque() * (darkness * smoothstep(blur, -blur, distance))
}

// The unevenness of paper, as a brightness near 1.
pub fn grain(at: Vec2) -> F32 { 0.965 + 0.035 * noise(at * 0.6) + 0.035 * noise(at * 0.02) }

pub fn distance_to_box(at: Vec2, half_size: Vec2, rounding: F32) -> F32 {
  beyond = at.abs() - half_size + rounding
  beyond.max(Vec2.zero()).length() + min(max(beyond.x, beyond.y), 0) - rounding
}

// A parcel can still wear the wrapper of a country that has just been erased, and that one is gray.
pub fn color_of(atlas: Atlas, country: CountryId) -> Rgb {
  srgb(atlas.countries.get(country)?.hue.hex else 0xb5b0a8)
}
