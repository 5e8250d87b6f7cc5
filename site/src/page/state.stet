// The one world that the page shows, with its clock and its history.
import shading { Vec2 }
import ../map/atlas { Atlas, Refusal }
import ../map/presets { Preset }
import ../map/revisions { Revisions }
import ../post/message { Message }
import ../rules/ids { TownId }
import ../world { World, ticks_per_second }
import ./keeping
import ./notices
import ./viewport

const usual_bustle = 5

pub table Speed | title: Str | rate: F64 {
  slow          | "Slow"     | 0.3
  steady        | "Steady"   | 1.0
  fast          | "Fast"     | 3.0
}

pub var current = World(keeping.first_map(), usual_bustle)
pub live edition = @current.edition
pub var history = Revisions()

pub var speed = Speed.steady
pub var is_paused = false
pub var bustle = usual_bustle

// The part of a tick that has passed and hasn't been stepped yet.
var unspent = 0.25

pub fn set_speed(chosen: Speed) { (@speed, @is_paused) = (chosen, false) }

pub fn toggle_pause() { @is_paused = not @is_paused }

pub fn set_bustle(level: Int) { @bustle = level }

pub fn follow_bead_at(point: Vec2) { @current.follow_bead_at(point) }

pub fn press_bead_at(point: Vec2) { @current.press_bead_at(point) }

pub fn drop_pressed() {
  if not @current.drop_pressed() {
    notices.show("Only a piece that's on a road can be dropped.", kind: :warning)
  }
}

pub fn put_back() { @current.put_back() }

pub fn send(text: Message, from: TownId, to: TownId) { @current.send_and_follow(text, from, to) }

// A hidden tab gets no frames, so a long gap counts as a short one.
pub fn pass_time(seconds: F64) {
  if @current.is_catching_up() { @current.catch_up(seconds) }
  if @is_paused { return }

  @unspent += min(seconds, 0.1) * ticks_per_second * @speed.rate
  while @unspent >= 1.0 {
    @current.step(@bustle)
    @unspent -= 1.0
  }
}

pub fn load(preset: Preset) {
  var atlas = copy @current.service.atlas
  @history.load(edit atlas, preset)
  keeping.keep(atlas)
  @current.start_over(atlas, @bustle)
  viewport.show_all()
}

// A tap that changes nothing mustn't replace what another tab has kept.
fn redraw(take atlas: Atlas) {
  if atlas != @current.service.atlas { keeping.keep(atlas) }
  @current.redraw(atlas)
}

// Makes the whole of a change, or else none of it, and says why.
pub fn change_map(change: fn(edit Atlas) fails Refusal) {
  var atlas = copy @current.service.atlas
  @history.change(edit atlas, change) catch refusal {
    return notices.show(refusal.reason, kind: :warning)
  }

  closed_before = closed_roads()
  redraw(atlas)
  if closed_roads() > closed_before {
    notices.show(
      "A road has closed, since the wrappers alone would fill it. Widen it to open it again."
    )
  }
}

fn closed_roads() -> Int {
  @current.service.atlas.roads.count((_, road) => @current.service.is_closed(road))
}

// A town that's dragged stays behind where it may not go, and the whole drag is undone as one step.
pub fn move_town(town: TownId, to: Vec2, is_new_step: Bool) -> Bool {
  var atlas = copy @current.service.atlas
  atlas.move_town(town, to) catch _ { return false }
  if is_new_step { @history.record(@current.service.atlas) }
  redraw(atlas)
  true
}

pub fn undo_change() {
  var atlas = copy @current.service.atlas
  if @history.undo(edit atlas) { redraw(atlas) }
}

pub fn redo_change() {
  var atlas = copy @current.service.atlas
  if @history.redo(edit atlas) { redraw(atlas) }
}
