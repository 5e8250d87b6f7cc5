import shading { vec2 }
import ./drafting

type Site = Int where 0 <= it <= 3
type Step = found_town(Site) | draw_country(Site) | erase(Site) | load(Preset) | undo | redo

fn ids_in(atlas: Atlas) -> List<Int> {
  atlas.countries.keys().map(id => Int(id))
    + atlas.towns.keys().map(id => Int(id))
    + atlas.roads.keys().map(id => Int(id))
}

fn is_drawn_alike(one: Atlas, other: Atlas) -> Bool {
  one.countries == other.countries and one.towns == other.towns and one.roads == other.roads
}

fn use_tool(edit atlas: Atlas, step: Step) fails Refusal {
  :found_town(site) | :draw_country(site) | :erase(site) = step else panic("it isn't a tool")
  tap = vec2(F32(site) * 900, 2000)
  match step {
    :found_town(_) => drafting.draw_road(edit atlas, [tap, tap + vec2(0, 400)], :lane)
    :draw_country(_) => drafting.draw_country(edit atlas, [tap])
    else => drafting.erase(edit atlas, tap)
  }
}

test "Undo and Redo bring back just what was there, and nothing new has an id that was used before" (
  steps: [Step; 8],
) {
  var atlas = Preset.blank.atlas(), revisions = Revisions()
  var versions: List<Atlas> = [atlas], present = 0, used = Set.of(ids_in(atlas))
  for step in steps {
    var kept = ids_in(atlas)
    match step {
      :undo => {
        expect revisions.undo(edit atlas) == (present > 0)
        present = max(present - 1, 0)
      }
      :redo => {
        expect revisions.redo(edit atlas) == (present < versions.size - 1)
        present = min(present + 1, versions.size - 1)
      }
      :load(preset) => {
        revisions.load(edit atlas, preset)
        kept = []
      }
      else => revisions.change(edit atlas, (edit draft) => use_tool(edit draft, step)) catch _ {}
    }

    if step is :undo | :redo {
      expect is_drawn_alike(atlas, versions[present])
    } else if step is :load(_) or not is_drawn_alike(atlas, versions[present]) {
      for id in ids_in(atlas) {
        expect kept.has(id) or not used.has(id)
        used.add(id)
      }

      present += 1
      versions = versions[..present].list() + [atlas]
    }
  }
}
