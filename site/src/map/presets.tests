import ./network { Network }

test "on every ready-made map, all the roads are open and all the towns are joined" {
  atlas = each(Preset.two_empires, Preset.long_road, Preset.onion, Preset.blank).atlas()
  network = Network(atlas)
  for _, road in atlas.roads { expect network.way(road.from, road.to) is not none }
  for town in network.towns() {
    expect not network.route(network.towns()[0], town).is_empty()
  }
}

test "the middle of the onion is five countries deep" {
  expect Preset.onion.atlas().countries_at(vec2(800, 540)).size == 5
}
