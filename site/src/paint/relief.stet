// Turns the bed's heights into a picture of sand under a low lamp. Only what has changed is redone.
import ../sand/column { grains_per_cell }
import ../sand/grid { cell_at, cell_count, x_of, y_of }
import ../sand/sand { Sand }
import ./texture { Color, Texel }

// The picture runs from the center of the first cell to the center of the last. It's made of
// patches, each of which has a cell at each of its corners.
const patch_size = 6
pub const picture_width = (grid.width - 1) * patch_size
pub const picture_height = (grid.height - 1) * patch_size

// Sand that's fewer grains deep than this lets the boards show through.
const full_cover = 45.0

data Look { light: F64 = 0.0, coarseness: F64 = 0.0, cover: F64 = 0.0 }
Look is vector

// `heights` and `coarseness` are as they were last painted. `level` is about the average depth.
pub type Relief {
  texels: List<Texel> = texture.texels(),
  heights: List<Int> = List.filled(cell_count, -1),
  coarseness: List<Int> = List.filled(cell_count, 0),
  level: Int = 0,
  looks: List<Look> = List.filled(cell_count, Look {}),
  is_stale: List<Bool> = List.filled(cell_count, false),
}

pub fn Relief.new() -> Relief { Relief {} }

// Takes in the bed as it is now. Returns whether there's anything to repaint.
pub fn Relief.survey(edit self, sand: Sand) -> Bool {
  // A new level changes every shade, so it's rounded to make that rare.
  level = sand.stock.total() / cell_count / 40 * 40
  var has_changed = level != @level
  @level = level
  @is_stale.fill(has_changed)
  for cell, column in sand.bed.columns {
    if column.height == @heights[cell] and column.coarseness() == @coarseness[cell] { continue }
    (@heights[cell], @coarseness[cell]) = (column.height, column.coarseness())
    @mark_around(x_of(cell), y_of(cell))
    has_changed = true
  }

  for cell in 0..cell_count {
    if @is_stale[cell] { @looks[cell] = @look_at(x_of(cell), y_of(cell)) }
  }

  has_changed
}

// A cell's height sets the slope of the cells beside it.
fn Relief.mark_around(edit self, x: Int, y: Int) {
  for row in max(y - 1, 0)..min(y + 2, grid.height) {
    for column in max(x - 1, 0)..min(x + 2, grid.width) { @is_stale[cell_at(column, row)] = true }
  }
}

fn Relief.height(self, x: Int, y: Int) -> F64 {
  F64(@heights[cell_at(x.clamp(0, grid.width - 1), y.clamp(0, grid.height - 1))])
}

fn Relief.look_at(self, x: Int, y: Int) -> Look {
  run = 2.0 * F64(grains_per_cell)
  rise_right = (@height(x + 1, y) - @height(x - 1, y)) / run
  rise_down = (@height(x, y + 1) - @height(x, y - 1)) / run

  // The lamp is at the top left, so ground that rises away from it is bright. Deep places and
  // creases are dimmer.
  tilt = (1.0 + rise_right * rise_right + rise_down * rise_down).sqrt()
  lamp = (0.6 + 0.52 * rise_right + 0.6 * rise_down) / tilt
  openness = (0.97 + (@height(x, y) - F64(@level)) / 1750.0).clamp(0.6, 1.0)
  around = @height(x - 1, y) + @height(x + 1, y) + @height(x, y - 1) + @height(x, y + 1)
  crease = ((around - 4.0 * @height(x, y)) / 900.0).clamp(-0.06, 0.16)
  light = (0.44 + 0.9 * max(lamp, 0.0)) * (openness - crease)
  Look {
    // The brightest slopes are held back, or they would burn out to yellow.
    light: min(light, 0.38 + 0.62 * light),
    coarseness: F64(@coarseness[cell_at(x, y)]) / 100.0,
    cover: min(@height(x, y) / full_cover, 2.0),
  }
}

// Repaints what the last survey found, in a picture that has four bytes for each pixel.
pub fn Relief.paint(self, edit pixels: [u8]) {
  for y in 0..grid.height - 1 {
    for x in 0..grid.width - 1 {
      (above, below) = (cell_at(x, y), cell_at(x, y + 1))
      if @is_stale[above] or @is_stale[above + 1] or @is_stale[below] or @is_stale[below + 1] {
        @paint_patch(x, y, edit pixels)
      }
    }
  }
}

fn Relief.paint_patch(self, x: Int, y: Int, edit pixels: [u8]) {
  (above, below) = (cell_at(x, y), cell_at(x, y + 1))
  for row in 0..patch_size {
    down = (F64(row) + 0.5) / F64(patch_size)
    left = @looks[above] + (@looks[below] - @looks[above]) * down
    right = @looks[above + 1] + (@looks[below + 1] - @looks[above + 1]) * down
    for column in 0..patch_size {
      look = left + (right - left) * ((F64(column) + 0.5) / F64(patch_size))
      (pixel_x, pixel_y) = (x * patch_size + column, y * patch_size + row)
      color = @color_of(pixel_x, pixel_y, look, @heights[above])
      put_pixel(edit pixels, pixel_y * picture_width + pixel_x, color, look.light)
    }
  }
}

fn Relief.color_of(self, x: Int, y: Int, look: Look, height: Int) -> read Color {
  row = y % texture.side * texture.side
  texel = @texels[row + x % texture.side]
  if look.cover <= texel.rank { return texel.board }
  if look.coarseness > texel.rank { return texel.coarse }

  // Each height has its own scatter of fine grains, so sand that's moving seems to trickle.
  @texels[row + (x + 7 * height) % texture.side].fine
}

// Blue falls off fastest, which keeps the shadows warm.
fn put_pixel(edit pixels: [u8], index: Int, color: Color, light: F64) {
  pixels[4 * index] = to_byte(color.red * (0.12 + 0.88 * light))
  pixels[4 * index + 1] = to_byte(color.green * light)
  pixels[4 * index + 2] = to_byte(color.blue * (1.1 * light - 0.1))
  pixels[4 * index + 3] = 255
}

fn to_byte(level: F64) -> u8 { u8(level.to_int_clamped(0, 255)) }
