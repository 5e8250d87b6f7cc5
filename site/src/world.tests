import ./map/presets { Preset }
import ./post/report { Report }

test "a tap follows the bead under it, and the spotlight moves on some time after its delivery" {
  var world = World(Preset.two_empires.atlas(), 3)
  id = world.service.traffic.trips[10].id
  expect world.followed()?.id != id
  world.follow_bead_at(world.flock.strands[id].beads[0].at)
  while world.flock.strands.has(id) {
    world.step(3)
    expect world.followed()?.id == id
  }

  expect world.followed()?.stage == :delivered
  for _ in 0..20 * ticks_per_second { world.step(3) }
  expect world.followed() is some(next) and next.id != id
}

// Undo does this when it goes back past the loading of a map.
test "parcels survive the whole map being swapped for another" {
  var world = World(each(Preset.two_empires, Preset.onion).atlas(), 5)
  other = each(Preset.two_empires, Preset.long_road, Preset.onion, Preset.blank)
  world.redraw(other.atlas(ids_above: each(0, world.service.atlas.last_id)))
  for trip in world.service.traffic.trips {
    expect world.flock.strands[trip.id].beads.size == Report(trip, world.service).pieces.size
  }

  while not world.service.traffic.trips.is_empty() {
    world.step(0)
    expect world.service.traffic.tick < 20_000
  }
}
