// Houses around the towns, and woods along the roads.
import gpu
import graphics { RenderPass }
import math { tau }
import shading { Quad, Rgb, Rgba, Vec2, abs, direction, noise, random, round, srgb, vec2 }
import ../map/atlas { Atlas, Town }
import ../map/clearings { clearance }
import ./paint { Lens, chalk, color_of, distance_to_box, ink, over, shadow }

const terracotta = srgb(0xc8744e)
const pine = srgb(0x2f7d62)
const lime = srgb(0x7fb25a)
const tree_spacing: F32 = 27

// This covers the area of six ready-made maps. Roads can be so long that planting along all of them
// would hang the page, and a kept map would do that at every visit.
const most_cells = 20_000

pub data Prop { at: Vec2, size: F32, color: Rgb, is_house: Bool }

// They're listed from back to front.
pub fn props_of(atlas: Atlas) -> List<Prop> {
  props = atlas.towns.values().flat_map(town => houses_around(town, atlas)) + woods_of(atlas)
  props
    .filter(
      prop => not atlas.countries.any((_, country) => country.outline.passes_near(prop.at, 20))
    )
    .sorted_by(prop => prop.at.y.to_int_clamped())
}

// Roofs take the color of the town's country.
fn houses_around(town: Town, atlas: Atlas) -> List<Prop> {
  color = atlas.countries_at(town.at).last().map(id => color_of(atlas, id)) else terracotta
  name_at = clearings.for_town_name(atlas, town)
  seed = town.name.bytes.sum(letter => Int(letter)) * 40
  houses = List.filled_by(15, k => Prop {
    at: town.at + direction(F32(k) / 15 * tau) * (72 + 12 * random(seed + k)),
    size: 0.85 + 0.35 * random(seed - k),
    color,
    is_house: true,
  })

  houses.filter(
    house => clearance(atlas, house.at) > 46
      and distance_to_box(house.at - name_at, vec2(36, 12), 0) > 13
  )
}

// Trees grow on a fixed grid, so that they stay put when a road is moved.
fn woods_of(atlas: Atlas) -> List<Prop> {
  var cells = Set<(Int, Int)>()
  for _, road in atlas.roads {
    line = atlas.line_of(road)
    for along in 0..line.length().to_int_clamped() by 20 {
      if cells.size >= most_cells { break }
      for aside in [-84, -62, 62, 84] {
        cell = (
          (line.from + vec2(F32(along), F32(aside)).rotate(line.heading())) / tree_spacing
        ).map(round)
        cells.add((cell.x.to_int_clamped(), cell.y.to_int_clamped()))
      }
    }
  }

  cells.keys().filter_map(((column, row)) => tree_in(column, row, atlas))
}

fn tree_in(column: Int, row: Int, atlas: Atlas) -> Prop? {
  seed = (column * 7919 + row) * 4
  at = vec2(F32(column) + random(seed) * 0.7 - 0.35, F32(row) + random(seed + 1) * 0.7 - 0.35)
    * tree_spacing
  if noise(at * 0.008) < 0.56 or clearance(atlas, at) < 54 { return none }
  if atlas.towns.any((_, town) => (town.at - at).length() < 140) { return none }
  Prop {
    at,
    size: 0.8 + 0.4 * random(seed + 2),
    color: pine.mix(lime, random(seed + 3).powi(2)),
    is_house: false,
  }
}

pub fn draw(edit pass: RenderPass, props: gpu.Buffer<Prop>, lens: Lens) {
  pass.draw_quads(
    props,
    :premultiplied,
    prop => Quad.square(prop.at, 22 * prop.size),
    (pixel, prop) => {
      at = (pixel.position_2d() - prop.at) / prop.size
      ground = shadow(((at - vec2(3, 10)) * vec2(1, 2.5)).length() - 11, 5, 0.35)
      if prop.is_house {
        house(ground, at, prop.color, lens)
      } else {
        tree(ground, at, prop.color, lens)
      }
    },
  )
}

fn house(ground: Rgba, at: Vec2, color: Rgb, lens: Lens) -> Rgba {
  walls = distance_to_box(at - vec2(0, 4), vec2(8.5, 6.5), 1)
  roof = max(at.y, (abs(at.x) - at.y - 12) * 0.7)
  door = distance_to_box(at - vec2(-2.5, 7), vec2(2, 3.5), 0.8)
  outlined = over(ground, ink, lens.cover(min(walls, roof) - 1.3))
  front = over(over(outlined, chalk, lens.cover(walls)), ink, lens.cover(door))
  over(front, color * (1 - 0.3 * lens.cover(-at.x)), lens.cover(roof))
}

fn tree(ground: Rgba, at: Vec2, color: Rgb, lens: Lens) -> Rgba {
  trunk = distance_to_box(at - vec2(0, 7), vec2(1.3, 4), 0.5)
  crown =
    min((at - vec2(0, -7)).length() - 7, (vec2(abs(at.x), at.y) - vec2(3.5, -1)).length() - 6.5)
  light = 0.72 + 0.4 * lens.cover((at + vec2(5, 8)).length() - 10)
  over(over(ground, ink, lens.cover(trunk)), color * light, lens.cover(crown))
}
