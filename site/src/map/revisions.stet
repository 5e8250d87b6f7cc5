// The map's earlier and later versions. Parcels outlast Undo, and know places only by their ids, so
// no id may be given out twice.
import extra/undo { History }
import ./atlas { Atlas, Refusal }
import ./presets { Preset }

pub type Revisions { history: History<Atlas> }

pub fn Revisions.new() -> Revisions { Revisions { history: History<Atlas>.new(max_steps: 100) } }

pub fn Revisions.can_undo(self) -> Bool { @history.can_undo() }

pub fn Revisions.can_redo(self) -> Bool { @history.can_redo() }

// Makes the whole of a change as one step, or else none of it.
pub fn Revisions.change(edit self, edit atlas: Atlas, change: fn(edit Atlas) fails Refusal) {
  @history.change(edit atlas, change)
}

// Adds a step for a change that's about to be made.
pub fn Revisions.record(edit self, before: Atlas) { @history.record(before) }

pub fn Revisions.load(edit self, edit atlas: Atlas, preset: Preset) {
  claim atlas.has_only_ids_above(old atlas.last_id)

  @history.record(atlas)
  atlas = preset.atlas(ids_above: atlas.last_id)
}

pub fn Revisions.undo(edit self, edit atlas: Atlas) -> ignorable Bool {
  claim atlas.last_id >= old atlas.last_id

  last_id = atlas.last_id
  has_changed = @history.undo(edit atlas)
  atlas.skip_ids_to(last_id)
  has_changed
}

pub fn Revisions.redo(edit self, edit atlas: Atlas) -> ignorable Bool {
  claim atlas.last_id >= old atlas.last_id

  last_id = atlas.last_id
  has_changed = @history.redo(edit atlas)
  atlas.skip_ids_to(last_id)
  has_changed
}
