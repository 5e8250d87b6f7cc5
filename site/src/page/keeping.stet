// The map that the browser keeps for the next visit. It's read only as the page opens, so each tab
// carries on with its own.
import ../map/atlas { Atlas }
import ../map/kept
import ../map/presets { Preset }
import ./notices

const key = "map"

// These warnings don't answer anything that was just done, so they stay longer than most.
const warning_time = 10s

var found = Storage.get(:local, key).map(kept.atlas_from)
var has_warned = false

task warn_if_spoiled {
  if @found is some(none) {
    warn("The kept map couldn't be opened, so this is {Preset.two_empires.title}.")
  }
}

pub fn first_map() -> Atlas {
  if @found is some(some(atlas)) { atlas } else { Preset.two_empires.atlas() }
}

pub fn keep(atlas: Atlas) {
  is_kept = kept.text_of(atlas) is some(text) and Storage.set(:local, key, text)
  if is_kept or @has_warned { return }
  @has_warned = true
  warn("This map couldn't be kept, so a reload will lose your changes.")
}

fn warn(text: Str) { notices.show(text, kind: :warning, duration: warning_time) }
