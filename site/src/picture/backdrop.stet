// The tiled wall behind the grove: a sky at dusk, a moon and three ranges of hills.
import browser
import math { tau }
import random
import ./enamel { Bounds, Glaze, Sheet, cream, jade, night }
import ./layout { Stage }

// However large the stage is, the wall is this many tiles high.
const rows = 50

// The sky's colors, from its top down to the horizon.
const dusk = [
  Glaze { red: 13.0, green: 44.0, blue: 58.0 },
  Glaze { red: 22.0, green: 62.0, blue: 80.0 },
  Glaze { red: 48.0, green: 82.0, blue: 104.0 },
  Glaze { red: 118.0, green: 102.0, blue: 122.0 },
  Glaze { red: 222.0, green: 138.0, blue: 120.0 },
]

pub fn paint(stage: Stage) -> Sheet {
  bounds = Bounds { left: 0.0, top: 0.0, width: stage.width, height: stage.height }
  row_height = max(stage.height, 100.0) / F64(rows)
  Sheet(bounds, stage.pixel_ratio, pen => {
    pen.fill_style = night.css()
    pen.fill_rect(0, 0, stage.width, stage.height)
    pen.scale(row_height, row_height)
    width = stage.width / row_height
    lay_sky(pen, width)
    inlay_moon(pen, width * 0.93, 5.0)
    lay_hill(pen, width, 0.52, x => 32.0 + 1.7 * (x * 0.13 + 0.8).sin())
    lay_hill(pen, width, 0.36, x => 35.5 + 1.1 * (x * 0.1 + 3.6).sin())
    lay_hill(pen, width, 0.2, x => stage.front().y / row_height - 0.6 - (x * 0.09).cos())
  })
}

fn columns_in(width: F64) -> Int { width.to_int_clamped(0, 500) + 1 }

fn lay_sky(pen: CanvasRenderingContext2D, width: F64) {
  var rng = random.new(1)
  for row in 0..rows {
    for column in 0..columns_in(width) {
      down = (F64(row) + rng.float() * 1.6) / 8.4
      band = down.to_int_clamped(0, dusk.size - 2)
      lay_matte_tile(
        pen,
        F64(column),
        F64(row),
        dusk[band].toward(dusk[band + 1], down - F64(band)),
      )
      if row < 20 and rng.chance(0.03) {
        enamel.fill_rounded(pen, F64(column) + 0.4, F64(row) + 0.4, 0.16, 0.16, cream.css())
      }
    }
  }
}

// `skyline` gives the hill's top, for a distance from the middle of the stage.
fn lay_hill(pen: CanvasRenderingContext2D, width: F64, light: F64, skyline: fn(F64) -> F64) {
  var rng = random.new(2)
  for column in 0..columns_in(width) {
    x = F64(column) - width / 2.0
    pen.save()
    pen.transform(1, skyline(x + 1.0) - skyline(x), 0, 1, column, skyline(x))
    for row in 0..rows / 2 {
      lay_matte_tile(
        pen,
        0.0,
        F64(row),
        night.toward(jade, light - F64(row) * 0.02 + rng.float() * 0.06),
      )
    }

    pen.restore()
  }
}

fn lay_matte_tile(pen: CanvasRenderingContext2D, x: F64, y: F64, glaze: Glaze) {
  pen.fill_style = glaze.toward(night, 0.28).css()
  pen.fill_rect(x, y, 1.05, 1.05)
  enamel.fill_rounded(pen, x + 0.04, y + 0.04, 0.92, 0.92, glaze.css())
}

fn inlay_moon(pen: CanvasRenderingContext2D, x: F64, y: F64) {
  pen.fill_style = cream.css()
  pen.begin_path()
  pen.ellipse(x, y, 1.3, 1.3, 0.5, -tau / 4.0, tau / 4.0)
  pen.ellipse(x, y, 0.6, 1.3, 0.5, tau / 4.0, -tau / 4.0, counterclockwise: true)
  pen.fill()
}
