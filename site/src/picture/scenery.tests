import ../map/presets { Preset }
import ../map/samples { fullest_map }

test "there are houses and trees, and none stands on a road" {
  atlas = Preset.two_empires.atlas()
  props = props_of(atlas)
  expect props.count(prop => prop.is_house) > 20 and props.count(prop => not prop.is_house) > 20
  for _, road in atlas.roads {
    expect props.all(prop => atlas.line_of(road).distance_to(prop.at) > 40)
  }
}

test "woods are planted along only so much road, however long the roads are" {
  trees = woods_of(fullest_map(9_000_000))
  expect 0 < trees.size <= most_cells
}
