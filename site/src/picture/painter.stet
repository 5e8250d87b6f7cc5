// Draws the whole picture, from the ground up.
import browser
import gpu
import graphics { Frame, RenderPass, Sampler, Texture }
import shading { Camera2d, black, transparent }
import ../world { World }
import ./arcs
import ./beads
import ./highlight
import ./land
import ./lettering
import ./lines { Line }
import ./paint { Lens }
import ./roads { Gate }
import ./scenery { Prop }
import ./towns { Square }

// The land as it was last painted, and the view and the edition of the map that it shows.
data Backdrop { texture: Texture, lens: Lens, edition: Int }

// The things that stand still on one edition of the map.
data Fixtures { gates: gpu.Buffer<Gate>, props: gpu.Buffer<Prop>, edition: Int }

fn Fixtures.new(world: World) -> Fixtures {
  Fixtures {
    gates: gpu.Buffer.of(roads.gates_of(world.service.atlas)),
    props: gpu.Buffer.of(scenery.props_of(world.service.atlas)),
    edition: world.edition,
  }
}

// A painter holds all that's kept on the GPU, so a new one is all it takes to recover from its
// loss.
pub type Painter { font: Texture, fixtures: Fixtures, backdrop: Backdrop? = none }

pub fn Painter.new(world: World) -> Painter {
  Painter { font: lettering.new_font(), fixtures: Fixtures(world) }
}

pub fn Painter.draw(
  edit self,
  canvas: HTMLCanvasElement,
  world: World,
  camera: Camera2d,
  sketch: [Line],
) {
  if @fixtures.edition != world.edition { @fixtures = Fixtures(world) }

  var frame = Frame.new(canvas)
  lens = Lens { camera, pixel: camera.size.y / F32(frame.height) }
  backdrop = @land(edit frame, world, lens)
  time = world.seconds()
  frame.render_to_screen(black, (edit pass) => {
    pass.camera = camera
    pass.fill(pixel => land.show(pixel, backdrop, time))
    scenery.draw(edit pass, @fixtures.props, lens)
    @draw_network(edit pass, world, lens)
    highlight.draw(edit pass, world, lens)
    arcs.draw(edit pass, arcs.flourishes_in(world), lens)
    beads.draw(edit pass, world, @font, lens)
    lines.draw(edit pass, sketch, lens)
  })
}

fn Painter.draw_network(self, edit pass: RenderPass, world: World, lens: Lens) {
  strips = gpu.Buffer.of(roads.strips_of(world.service))
  squares = gpu.Buffer.of(world.service.atlas.towns.map((id, town) => Square {
    at: town.at,
    radius: world.flock.square_radius(id),
  }))

  roads.draw_curbs(edit pass, strips, lens)
  towns.draw_curbs(edit pass, squares, lens)
  roads.draw_surfaces(edit pass, strips, lens)
  roads.draw_gates(edit pass, @fixtures.gates, lens)
  towns.draw_surfaces(edit pass, squares, lens)
}

fn Painter.land(edit self, edit frame: Frame, world: World, lens: Lens) -> Texture {
  var reusable: Texture? = none
  if @backdrop is some(last)
      and (last.texture.width, last.texture.height) == (frame.width, frame.height) {
    if last.lens == lens and last.edition == world.edition { return last.texture }
    reusable = last.texture
  }

  texture = reusable else blank_texture(frame)
  land.paint_on(texture, edit frame, world.service.atlas, lens)
  @backdrop = Backdrop { texture, lens, edition: world.edition }
  texture
}

fn blank_texture(frame: Frame) -> Texture {
  sampler = Sampler { repeats: false, mipmaps: false }
  graphics.create_texture_by_drawing(
    frame.width,
    frame.height,
    transparent,
    (edit _) => {},
    sampler: sampler,
  )
}
