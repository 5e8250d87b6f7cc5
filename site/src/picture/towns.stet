// The round squares where parcels wait their turn.
import gpu
import graphics { RenderPass }
import shading { Quad, Vec2, abs, smoothstep, transparent, vec2 }
import ../map/sizes { square_rim }
import ./paint { Lens, asphalt, chalk, ink, over, shadow }

pub data Square { at: Vec2, radius: F32 }

pub fn draw_curbs(edit pass: RenderPass, squares: gpu.Buffer<Square>, lens: Lens) {
  pass.draw_quads(
    squares,
    :premultiplied,
    square => Quad.square(square.at, square.radius + 18),
    (pixel, square) => {
      at = pixel.position_2d() - square.at
      beneath = shadow((at - vec2(1, 3)).length() - square.radius - square_rim, 8, 0.4)
      over(beneath, chalk, lens.cover(at.length() - square.radius - square_rim))
    },
  )
}

pub fn draw_surfaces(edit pass: RenderPass, squares: gpu.Buffer<Square>, lens: Lens) {
  pass.draw_quads(
    squares,
    :premultiplied,
    square => Quad.square(square.at, square.radius + 4),
    (pixel, square) => {
      outside = (pixel.position_2d() - square.at).length() - square.radius
      dish = asphalt
        .mix(ink, smoothstep(-4, -22, outside))
        .mix(chalk, 0.1 * lens.cover(abs(outside + 6) - 0.8))
      over(transparent, dish, lens.cover(outside))
    },
  )
}
