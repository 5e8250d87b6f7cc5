// Draws the whole picture, from the ground up.
import browser
import graphics { Frame, Sampler, Texture }
import shading { Camera2d, black, transparent }
import ../world { World }
import ./land
import ./paint { Lens }

// The land as it was last painted, and the view and the edition of the map that it shows.
data Backdrop { texture: Texture, lens: Lens, edition: Int }

// A painter holds all that's kept on the GPU, so a new one is all it takes to recover from its
// loss.
pub type Painter { backdrop: Backdrop? = none }

pub fn Painter.new() -> Painter { Painter {} }

pub fn Painter.draw(edit self, canvas: HTMLCanvasElement, world: World, camera: Camera2d) {
  var frame = Frame.new(canvas)
  lens = Lens { camera, pixel: camera.size.y / F32(frame.height) }
  backdrop = @land(edit frame, world, lens)
  time = world.seconds()
  frame.render_to_screen(black, (edit pass) => {
    pass.camera = camera
    pass.fill(pixel => land.show(pixel, backdrop, time))
  })
}

fn Painter.land(edit self, edit frame: Frame, world: World, lens: Lens) -> Texture {
  var reusable: Texture? = none
  if @backdrop is some(last)
      and (last.texture.width, last.texture.height) == (frame.width, frame.height) {
    if last.lens == lens and last.edition == world.edition { return last.texture }
    reusable = last.texture
  }

  texture = reusable else blank_texture(frame)
  land.paint_on(texture, edit frame, world.service.atlas, lens)
  @backdrop = Backdrop { texture, lens, edition: world.edition }
  texture
}

fn blank_texture(frame: Frame) -> Texture {
  sampler = Sampler { repeats: false, mipmaps: false }
  graphics.create_texture_by_drawing(
    frame.width,
    frame.height,
    transparent,
    (edit _) => {},
    sampler: sampler,
  )
}
