// The one world that the page shows, and its clock.
import ../map/presets { Preset }
import ../world { World, ticks_per_second }
import ./viewport

const usual_bustle = 5

pub table Speed | title: Str | rate: F64 {
  slow          | "Slow"     | 0.3
  steady        | "Steady"   | 1.0
  fast          | "Fast"     | 3.0
}

pub var current = World(Preset.two_empires.atlas(), usual_bustle)
pub live edition = @current.edition

pub var speed = Speed.steady
pub var is_paused = false
pub var bustle = usual_bustle

// The part of a tick that has passed and hasn't been stepped yet.
var unspent = 0.25

pub fn set_speed(chosen: Speed) { (@speed, @is_paused) = (chosen, false) }

pub fn toggle_pause() { @is_paused = not @is_paused }

pub fn set_bustle(level: Int) { @bustle = level }

// A hidden tab gets no frames, so a long gap counts as a short one.
pub fn pass_time(seconds: F64) {
  if @is_paused { return }

  @unspent += min(seconds, 0.1) * ticks_per_second * @speed.rate
  while @unspent >= 1.0 {
    @current.step(@bustle)
    @unspent -= 1.0
  }
}

pub fn load(preset: Preset) {
  @current.start_over(preset.atlas(), @bustle)
  viewport.show_all()
}
