// Paints the tray on the page's canvas.
import browser
import ../life/tray { Tray }
import ../sand/grid
import ../sand/sand { Sand }
import ./annotations { paint_names, paint_trail }
import ./ants { paint_ant, paint_door }
import ./fliers { paint_flier }
import ./larvae { paint_larva, paint_wake }
import ./spray { paint_spray }
import ./frame { Pen, border, lip, outer_height, outer_width, paint_frame }
import ./relief { Relief, picture_height, picture_width }

// The sand's picture is kept from frame to frame, on a canvas of its own. So is where each name
// went.
pub type Easel {
  pub readonly pen: Pen,
  relief: Relief,
  pixels: ImageData,
  sand_pen: OffscreenCanvasRenderingContext2D,
  name_choices: Map<Int, Int> = Map(),
}

pub fn Easel.on(canvas: HTMLCanvasElement) -> Easel? {
  Easel {
    pen: try canvas.get_context("2d"),
    relief: Relief(),
    pixels: ImageData(picture_width, picture_height),
    sand_pen: try OffscreenCanvas(picture_width, picture_height).get_context("2d"),
  }
}

pub fn Easel.paint(edit self, tray: Tray, followed: Int?) {
  fit_to_screen(@pen)
  @paint_sand(tray.sand)
  for larva in tray.larvae { paint_wake(@pen, larva, tray.ticks_since_shake()) }
  if followed is some(id) and tray.larva(id) is some(larva) { paint_trail(@pen, larva) }
  paint_names(@pen, tray.larvae, followed, edit @name_choices)
  for larva in tray.larvae { paint_larva(@pen, larva) }
  for ant in tray.colony.ants { paint_ant(@pen, ant) }
  paint_spray(@pen, tray.sand.air)
  paint_frame(@pen)
  for door in tray.colony.doors { paint_door(@pen, door) }
  for flier in tray.fliers { paint_flier(@pen, flier) }
}

// Gives the canvas one pixel for each of the screen's, and has the pen measure in cells.
fn fit_to_screen(pen: Pen) {
  canvas = pen.canvas
  width = (F64(canvas.client_width) * window.device_pixel_ratio).to_int_clamped(200, 2400)
  scale = F64(width) / outer_width
  if canvas.width != width {
    canvas.width = width
    canvas.height = (outer_height * scale).round()
  }

  pen.set_transform(scale, 0, 0, scale, border * scale, border * scale)
  pen.line_cap = :round
  pen.line_join = :round
}

fn Easel.paint_sand(edit self, sand: Sand) {
  if @relief.survey(sand) {
    @pixels.data.update((edit bytes) => @relief.paint(edit bytes))
    @sand_pen.put_image_data(@pixels, 0, 0)
  }

  @pen.draw_image(@sand_pen.canvas, lip, lip, grid.width - 1, grid.height - 1)
}
