// The letters in the middle of a bead.
import browser
import graphics { Sampler, Texture }
import shading { Vec2, floor, log2, sqrt, vec2 }
import ../post/message { longest_message }
import ./paint { Lens }

// The font is a picture of the ASCII characters, in a grid of cells.
const grid_columns = 16
const grid_rows = 8
const cell_width = 42
const cell_height = 64
const cell_shape = F32(cell_width) / cell_height

pub fn new_font() -> Texture {
  sheet = OffscreenCanvas(grid_columns * cell_width, grid_rows * cell_height)
  pen = sheet.get_context("2d") else panic("a new canvas has a pen")
  pen.font = "bold 64px Menlo, Consolas, 'DejaVu Sans Mono', monospace"
  pen.text_align = :center
  for code in 33..127 {
    (column, row) = (F64(code % grid_columns), F64(code / grid_columns))
    pen.fill_text("{Char(u8(code))}", (column + 0.5) * cell_width, (row + 0.84) * cell_height)
  }

  graphics.create_texture_from_image(sheet.transfer_to_image_bitmap(), sampler: Sampler {
    repeats: false,
  }) else panic("the font is small enough for any GPU")
}

// Letters that are set in one or two centered rows, the first of which has `first_row` of them.
pub data Inscription { codes: [F32; longest_message], count: F32, first_row: F32 }

pub fn Inscription.new(letters: [u8]) -> Inscription {
  var codes: [F32; longest_message] = [0; longest_message]
  for k, letter in letters { codes[k] = F32(letter) }

  Inscription { codes, count: F32(letters.size), first_row: F32(line_break(letters)) }
}

// A long message is broken in the middle, or after a space that's near it.
fn line_break(letters: [u8]) -> Int {
  if letters.size <= 4 { return letters.size }
  middle = letters.size.ceil_div(2)
  [middle, middle + 1, middle - 1].first_where(end => letters[end - 1] == ' ') else middle
}

expect line_break("PING") == 4 and line_break("MARMALADE") == 5 and line_break("GOOD MORNING") == 5

// How much ink there is at a point, when the letters are fitted into a circle around the origin.
pub fn Inscription.ink_at(self, at: Vec2, radius: F32, font: Texture, lens: Lens) -> F32 {
  second_row = @count - @first_row
  rows: F32 = if second_row > 0 { 2 } else { 1 }
  width = max(@first_row, second_row) * cell_shape
  height = 1.95 * radius / sqrt(width * width + rows * rows)

  down = at.y / height + rows / 2
  (skipped, in_row) = if down < 1 { (F32(0), @first_row) } else { (@first_row, second_row) }
  across = at.x / (height * cell_shape) + in_row / 2
  if not 0 < down < rows or not 0 < across < in_row { return 0 }

  code = @codes[(skipped + across).to_int_clamped(0, longest_message - 1)]
  row = floor(code / grid_columns)
  cell = vec2(code - row * grid_columns + across - floor(across), row + down - floor(down))
  font.sample(cell / vec2(grid_columns, grid_rows), log2(lens.pixel * cell_height / height) - 0.6).a
}
