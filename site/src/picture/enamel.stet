// The glazes that everything is made of, and sheets to paint them on once and use many times.
import browser

pub data Glaze { red: F64, green: F64, blue: F64 }

pub const mint = Glaze { red: 150.0, green: 222.0, blue: 190.0 }
pub const peach = Glaze { red: 250.0, green: 170.0, blue: 128.0 }
pub const cream = Glaze { red: 253.0, green: 241.0, blue: 214.0 }
pub const jade = Glaze { red: 58.0, green: 148.0, blue: 128.0 }
pub const coral = Glaze { red: 228.0, green: 122.0, blue: 92.0 }
pub const night = Glaze { red: 10.0, green: 36.0, blue: 42.0 }

pub fn Glaze.toward(self, other: Glaze, share: F64) -> Glaze {
  part = share.clamp(0.0, 1.0)
  Glaze {
    red: @red + (other.red - @red) * part,
    green: @green + (other.green - @green) * part,
    blue: @blue + (other.blue - @blue) * part,
  }
}

pub fn Glaze.css(self, opacity: F64 = 1.0) -> Text {
  "rgb({@red.round()} {@green.round()} {@blue.round()} / {opacity.round_to(2)})"
}

// Lays a tile with its middle at x and y. It's one unit across, with its grout.
pub fn lay_tile(pen: CanvasRenderingContext2D, x: F64, y: F64, glaze: Glaze) {
  fill_rounded(pen, x - 0.46, y - 0.46, 0.92, 0.92, glaze.toward(night, 0.16).css())
  fill_rounded(pen, x - 0.46, y - 0.46, 0.84, 0.82, glaze.css())
  fill_rounded(pen, x - 0.34, y - 0.36, 0.42, 0.13, "rgb(255 255 255 / 0.5)")
}

pub fn fill_rounded(
  pen: CanvasRenderingContext2D,
  x: F64,
  y: F64,
  width: F64,
  height: F64,
  color: Str,
) {
  pen.fill_style = color
  pen.begin_path()
  pen.round_rect(x, y, width, height, 0.17)
  pen.fill()
}

// A rectangle, in tiles.
pub data Bounds { left: F64, top: F64, width: F64, height: F64 }

pub type Sheet { canvas: HTMLCanvasElement, bounds: Bounds }

// `paint` is given a pen that measures in tiles.
pub fn Sheet.new(bounds: Bounds, pixels_a_tile: F64, paint: fn(CanvasRenderingContext2D)) -> Sheet {
  canvas = document.create_element("canvas")
  canvas.width = max((bounds.width * pixels_a_tile).round(), 1.0)
  canvas.height = max((bounds.height * pixels_a_tile).round(), 1.0)
  pen = canvas.get_context("2d") else panic("a new canvas has a 2D context")
  pen.scale(pixels_a_tile, pixels_a_tile)
  pen.translate(-bounds.left, -bounds.top)
  paint(pen)
  Sheet { canvas, bounds }
}

// Washes the color of the sky over what's been painted.
pub fn Sheet.dimmed(self, haze: F64) -> Sheet {
  pen = @canvas.get_context("2d") else panic("a sheet has a 2D context")
  pen.reset_transform()
  pen.global_composite_operation = :source_atop
  pen.fill_style = "rgb(44 66 92 / {haze})"
  pen.fill_rect(0, 0, @canvas.width, @canvas.height)
  self
}

pub fn Sheet.draw(self, pen: CanvasRenderingContext2D) {
  pen.draw_image(@canvas, @bounds.left, @bounds.top, @bounds.width, @bounds.height)
}
