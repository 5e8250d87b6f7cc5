import ./map/presets { Preset }

test "a tap follows the bead under it, and the spotlight moves on some time after its delivery" {
  var world = World(Preset.two_empires.atlas(), 3)
  id = world.service.traffic.trips[10].id
  expect world.followed()?.id != id
  world.follow_bead_at(world.flock.strands[id].beads[0].at)
  while world.flock.strands.has(id) {
    world.step(3)
    expect world.followed()?.id == id
  }

  expect world.followed()?.stage == :delivered
  for _ in 0..20 * ticks_per_second { world.step(3) }
  expect world.followed() is some(next) and next.id != id
}
