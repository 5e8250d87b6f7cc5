// The tool that's in hand, and what the pointer does with it.
import shading { Vec2 }
import extra/gestures { Pointers }
import ../map/drafting
import ../map/kinds { Gauge }
import ../picture/lines { Line }
import ../picture/sketches
import ../post/message { longest_message, read_message }
import ../rules/ids { TownId }
import ./notices
import ./state
import ./viewport

// Smaller moves than this add nothing to a stroke but work.
const shortest_move: F32 = 10

// A hint lies over the map, so it doesn't stay.
const hint_time = 5s

pub table Tool | title: Str | hint: Str {
  look         | "Look"     | "Tap a bead to follow it. Drag a town or the map, and scroll or pinch to zoom."
  country      | "Country"  | "Draw a loop inside, beside or around the others, or just tap."
  road         | "Road"     | "Drag to lay a road, with a town at each end. Tap a road to give it this width."
  send         | "Send"     | "Drag from one town to another, or tap a town to send as far as the roads go."
  drop         | "Drop"     | "Tap a bead on a road to lose it, and watch its town send it again."
  erase        | "Erase"    | "Tap a town, a road or a country."
}

pub var tool = Tool.look
pub var gauge = Gauge.tunnel
pub var draft = "HELLO THERE"

pub var is_hinting = true
var picks = 0

task show_hint {
  restart on @picks

  @is_hinting = true
  await sleep(hint_time)
  @is_hinting = false
}

// A town is held only on one edition of the map, since any other change may have taken it away.
// A stroke's `aim` is fixed at the press, since squares swell and shrink.
type Drag =
  | panning
  | moving(town: TownId, edition: Int, has_moved: Bool)
  | drawing(stroke: List<Vec2>, aim: Vec2)
  | dropping(pointer: Int)
  | canceled

var pointers = Pointers()
var drag: Drag? = none

// What's being drawn. As a live value, it would be worked out again at every tick of the world.
pub var sketch: List<Line> = []

fn extend(stroke: [Vec2], aim: Vec2, point: Vec2) {
  if (point - stroke[stroke.size - 1]).length() < shortest_move { return }
  longer = stroke.list() + [point]
  @sketch = sketch_of(aimed(longer, aim))
  @drag = :drawing(longer, aim)
}

// Only a loop begins just where it was pressed.
fn aimed(stroke: [Vec2], aim: Vec2) -> List<Vec2> {
  if @tool == :country and stroke.size > 1 { stroke } else { [aim].list() + stroke[1..] }
}

fn sketch_of(stroke: [Vec2]) -> List<Line> {
  match @tool {
    :country => sketches.border(state.current.service.atlas, stroke)
    :road => sketches.road(state.current.service.atlas, stroke, @gauge)
    :send => sketches.letter(stroke)
    :look | :drop | :erase => []
  }
}

// A press that was begun with one tool mustn't be finished with another.
pub fn pick_up(chosen: Tool) {
  if chosen != @tool { (@drag, @sketch) = (:canceled, []) }
  (@tool, @picks) = (chosen, @picks + 1)
}

fn let_go() { (@drag, @sketch) = (none, []) }

// A shortcut ends a drag or a stroke. A piece stays pressed, so that one can pause meanwhile.
pub fn interrupt() {
  if @drag is some(:panning | :moving(_, _, _) | :drawing(_, _)) { let_go() }
}

// A second finger cancels a drop even if it comes down beside the map.
pub fn notice_press(event: PointerEvent) {
  if @drag is some(:dropping(pointer)) and pointer != event.id { @drag = :canceled }
}

pub fn set_gauge(chosen: Gauge) { @gauge = chosen }

pub fn set_draft(typed: Str) { @draft = typed }

// A second finger or another mouse button pans, whatever the tool.
pub fn press(event: PointerEvent) {
  @pointers.press(event)
  let_go()
  point = viewport.point_under(event.x, event.y)
  aim = state.current.aim(point)
  @drag = if @pointers.count() > 1 or event.button != 0 {
    :panning
  } else if @tool == :drop {
    state.press_bead_at(point)
    :dropping(event.id)
  } else if @tool != :look {
    :drawing([point], aim)
  } else if drafting.town_at(state.current.service.atlas, aim) is some(town) {
    :moving(town, state.edition, false)
  } else {
    :panning
  }
}

pub fn move(event: PointerEvent) {
  motion = @pointers.move(event) else return
  point = viewport.point_under(event.x, event.y)
  match @drag {
    some(:panning) => viewport.follow(motion)
    some(:moving(town, edition, has_moved)) => {
      if edition != state.edition { return let_go() }
      if state.move_town(town, point, is_new_step: not has_moved) {
        @drag = :moving(town, state.edition, true)
      }
    }
    some(:drawing(stroke, aim)) => extend(stroke, aim, point)
    some(:dropping(_) | :canceled) | none => {}
  }
}

pub fn lift(event: PointerEvent) {
  is_tap = @pointers.lift(event)
  match @drag {
    some(:drawing(stroke, aim)) => use_tool(aimed(stroke, aim))
    some(:dropping(pointer)) => if pointer == event.id { state.drop_pressed() }
    some(:canceled) => {}
    else => if is_tap and @tool == :look {
      state.follow_bead_at(viewport.point_under(event.x, event.y))
    }
  }

  if @pointers.count() == 0 { let_go() }
}

pub fn cancel(event: PointerEvent) {
  @pointers.cancel(event)
  let_go()
}

pub fn turn_wheel(event: PointerEvent) {
  event.prevent_default()
  viewport.follow(gestures.wheel(event, always_zooms: true))
}

fn use_tool(stroke: [Vec2]) {
  match @tool {
    :look | :drop => {}
    :send => send_along(stroke)
    :country => state.change_map((edit atlas) => drafting.draw_country(edit atlas, stroke))
    :road => state.change_map((edit atlas) => drafting.draw_road(edit atlas, stroke, @gauge))
    :erase => state.change_map((edit atlas) => drafting.erase(edit atlas, stroke[0]))
  }
}

fn send_along(stroke: [Vec2]) {
  text = read_message(@draft) else return notices.show(
    "Write 1 to {longest_message} letters, with no accents.",
    kind: :warning,
  )

  service = state.current.service
  ends =
    [stroke[0], stroke[stroke.size - 1]].filter_map(end => drafting.town_near(service.atlas, end))
  [from, to] = ends else return notices.show("A parcel goes from a town to a town.", kind: :warning)
  state.send(text, from, if to == from { service.network.farthest_from(from) } else { to })
}
