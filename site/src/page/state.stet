// The one world that the page shows, and its clock.
import ../map/presets { Preset }
import ../world { World, ticks_per_second }

pub var current = World(Preset.two_empires.atlas())
pub live edition = @current.edition

// The part of a tick that has passed and hasn't been stepped yet.
var unspent = 0.25

// A hidden tab gets no frames, so a long gap counts as a short one.
pub fn pass_time(seconds: F64) {
  @unspent += min(seconds, 0.1) * ticks_per_second
  while @unspent >= 1.0 {
    @current.step(4)
    @unspent -= 1.0
  }
}
