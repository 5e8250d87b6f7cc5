// The sea, and an island that rises under whatever is drawn. The land is slow to paint and seldom
// changes, so it's kept in a texture.
import gpu
import graphics { Fragment, Frame, RenderPass, Texture }
import shading {
  Quad, Rgb, Rgba, Vec2, direction, gray, noise, sin, smoothstep, srgb, transparent, vec2,
}
import ../map/atlas { Atlas, Country }
import ../map/segment { Segment }
import ./countries { Sheet }
import ./paint { Lens, chalk, grain, paper }

const deep_sea = srgb(0x174a63)
const shallow_sea = srgb(0x3f9aa8)
const sand = srgb(0xe6cf9f)

// A road raises the ground for this far around it, and so does a country within its margin.
const road_reach: F32 = 360
const sea_level: F32 = 235

// Paints the land. The texture's alpha is left holding the distance out to sea.
pub fn paint_on(texture: Texture, edit frame: Frame, atlas: Atlas, lens: Lens) {
  sheets = countries.cut_sheets(edit frame, atlas)
  heights = frame.render_to_texture(
    frame.width / 3 + 1,
    frame.height / 3 + 1,
    transparent,
    (edit pass) => {
      pass.camera = lens.camera
      raise_ground(edit pass, atlas, sheets)
    },
  )

  texture.redraw(transparent, (edit pass) => {
    pass.camera = lens.camera
    pass.fill_with_alpha(
      :replace,
      pixel => ground(pixel.position_2d(), pixel.sample(heights, pixel.uv).r, lens),
    )
    for sheet in sheets { sheet.draw(edit pass, lens) }
  })
}

// Shows the painted land, with waves rolling in toward its shore.
pub fn show(pixel: Fragment, texture: Texture, time: F32) -> Rgb {
  (painted, at) = (pixel.sample(texture, pixel.uv), pixel.position_2d())
  offshore = painted.a
  crest = smoothstep(0.86, 1, sin(offshore * 0.24 + time * 0.8))
  broken = smoothstep(0.3, 0.7, noise(at * 0.014 + direction(time * 0.1)))
  painted.rgb()
    .mix(chalk, 0.2 * crest * broken * smoothstep(2, 10, offshore) * smoothstep(130, 10, offshore))
}

fn raise_ground(edit pass: RenderPass, atlas: Atlas, sheets: [Sheet]) {
  lines = atlas.roads.values().map(road => atlas.line_of(road))
    + atlas.towns.values().map(town => Segment { from: town.at, to: town.at + vec2(1, 0) })
  pass.draw_quads(
    gpu.Buffer.of(lines),
    :max,
    line => Quad.stroke(line.from, line.to, road_reach),
    (pixel, line) => gray(road_reach - line.distance_to(pixel.position_2d())).opaque(),
  )
  for sheet in sheets {
    pass.draw_quads(
      sheet.quad(),
      :max,
      quad => quad,
      (pixel, _) => gray(countries.margin - sheet.distance_at(pixel)).opaque(),
    )
  }
}

fn ground(at: Vec2, height: F32, lens: Lens) -> Rgba {
  coves = (noise(at * 0.008) - 0.5) * 60 + (noise(at * 0.027) - 0.5) * 20
  offshore = sea_level - height + coves
  sea = shallow_sea
    .mix(deep_sea, smoothstep(-40, 110, offshore))
    .mix(chalk, 0.45 * lens.cover(offshore - 4))
  land = paper.mix(sand, 0.7 * lens.cover(-offshore - 9)) * grain(at)
  sea.mix(land, lens.cover(offshore)).with_alpha(max(offshore, 1))
}
