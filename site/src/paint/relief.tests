import ../sand/grains { Grains }
import ../sand/landscape
import ../sand/sand { Sand }
import ../sand/vector { Vector }

fn blank() -> List<u8> { List.filled(4 * picture_width * picture_height, u8(0)) }

fn repaint(edit relief: Relief, sand: Sand, edit pixels: List<u8>) {
  if relief.survey(sand) { relief.paint(edit pixels) }
}

fn green_at(pixels: [u8], x: Int, y: Int) -> Int {
  pixels[4 * (y * patch_size * picture_width + x * patch_size) + 1]
}

test "repainting only the changes gives the same picture as painting it all" {
  var sand = landscape.level(319), relief = Relief(), pixels = blank()
  repaint(edit relief, sand, edit pixels)
  for point in [grid.middle, Vector {}, Vector { x: 500.0, y: 500.0 }] {
    sand.pour(point, Grains { coarse: 9000 })
    sand.scoop(point + Vector { x: 9.0 }, 300)
    for _ in 0..5 {
      sand.advance()
      repaint(edit relief, sand, edit pixels)
    }
  }

  var fresh = Relief(), whole = blank()
  repaint(edit fresh, sand, edit whole)
  expect pixels == whole
  expect not relief.survey(sand)
}

test "a heap is bright on the lamp's side, and dark on the other" {
  var sand = landscape.level(1000), relief = Relief(), pixels = blank()
  sand.pour(grid.middle, Grains { fine: 60_000 })
  sand.settle()
  repaint(edit relief, sand, edit pixels)
  expect green_at(pixels, 93, 61) > green_at(pixels, 20, 20) > green_at(pixels, 99, 67) + 30
}
