// The inside of a trunk. It's drawn afresh in every frame, from the same rings that make the voice.
import browser
import math { tau }
import ../rules/trunk { Ring, Trunk, ring_count }
import ./enamel { Glaze, cream }

const darkness = Glaze { red: 14.0, green: 20.0, blue: 30.0 }
const deep_glow = Glaze { red: 16.0, green: 104.0, blue: 112.0 }
const bright_glow = Glaze { red: 130.0, green: 255.0, blue: 216.0 }

// How the air looks. `loudness` is about 1 for a steady drone, and `seconds` keeps it moving.
pub data Air { ringing: List<F64>, loudness: F64 = 0.0, seconds: F64 = 0.0 }

pub fn draw(pen: CanvasRenderingContext2D, wood: Trunk, bends: [F64], air: Air) {
  // Filling it as one shape first leaves no seams for the wood to show through.
  pen.fill_style = darkness.css()
  pen.begin_path()
  for i, ring in wood.rings {
    pen.rect(bends[i] - F64(ring.left.gone), -i - 1, ring.width(), 1)
  }

  pen.fill()

  for i, ring in wood.rings { light_ring(pen, ring, i, bends[i], air) }
}

// A ring glows as hard as it rings, and a thread of light shivers across it. In silence there's
// still a faint glow, which shows where the next breath would ring.
fn light_ring(pen: CanvasRenderingContext2D, ring: Ring, number: Int, bend: F64, air: Air) {
  (left, width, top) = (bend - F64(ring.left.gone), F64(ring.width()), -F64(number) - 1.0)
  ringing = air.ringing[number]
  pen.fill_style = darkness.toward(deep_glow, ringing * (0.3 + 0.6 * air.loudness)).css()
  pen.fill_rect(left, top, width, 1)

  strength = min(ringing * air.loudness, 1.0)
  if strength < 0.02 { return }
  shiver = 0.86 + 0.1 * (air.seconds * 9.0 - F64(number) * 0.9).sin()
  (length, thickness) = (width * strength.sqrt() * shiver, 0.1 + 0.75 * strength / width.sqrt())
  pen.fill_style = bright_glow.css(opacity: 0.15 + 0.8 * strength)
  pen.fill_rect(left + (width - length) / 2.0, top + 0.5 - thickness / 2.0, length, thickness)
}

// The sound leaves the crown in ripples, which widen as the voice opens.
pub fn draw_ripples(pen: CanvasRenderingContext2D, x: F64, openness: F64, air: Air) {
  if air.loudness < 0.02 { return }
  pen.line_width = 0.12 + 0.3 * openness
  spread = 0.5 + 0.8 * openness
  for ripple in 0..4 {
    age = (air.seconds * 0.6 + F64(ripple) / 4.0).floor_mod(1.0)
    pen.stroke_style = cream.css(opacity: min(air.loudness, 1.0) * (1.0 - age) * 0.7)
    pen.begin_path()
    pen.arc(
      x,
      -ring_count,
      1.0 + age * (5.0 + 12.0 * openness),
      -tau / 4.0 - spread,
      -tau / 4.0 + spread,
    )
    pen.stroke()
  }
}
