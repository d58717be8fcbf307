// The termites, who face along the hollow as they walk and into the wood as they chew.
import browser
import math { tau }
import ../rules/colony { Termite }
import ../rules/tree { Tree }
import ../rules/trunk { Spot, ring_count }
import ./hollow { Air }
import ./layout { outward, ring_y, tile_x }

pub fn draw(pen: CanvasRenderingContext2D, tree: Tree, bends: [F64], air: Air) {
  is_resting = tree.is_resting or tree.has_stopped()
  bustle = if is_resting { 0.0 } else { 0.15 + min(air.loudness, 1.0) }
  pen.line_width = 0.09
  pen.stroke_style = "#3a1d14"
  for i, termite in tree.colony.termites {
    ring = termite.height.round().to_int_clamped(0, ring_count - 1)
    wall =
      tile_x(bends[ring], termite.side, tree.trunk.span(Spot { ring, side: termite.side }).gone)
    wriggle = bustle * (air.seconds * 16.0 + F64(i) * 1.7).sin()

    // Each has a slant of its own, so that several at one tile fan out.
    slant = (F64(i) * 2.4).sin()
    pen.save()
    pen.translate(wall - outward(termite.side) * 0.5, ring_y(termite.height) + slant * 0.2)
    pen.scale(outward(termite.side), 1)
    pen.rotate(heading(termite, is_resting, slant) + wriggle * 0.13)
    draw_body(pen, wriggle, is_resting)
    pen.restore()
  }
}

// An angle of 0 faces the wood.
fn heading(termite: Termite, is_resting: Bool, slant: F64) -> F64 {
  if termite.has_arrived() and not is_resting { return slant * 0.8 }
  if F64(termite.goal) < termite.height { tau / 4.0 } else { -tau / 4.0 }
}

// The head is at the origin, facing right. A resting termite is pale, with its legs tucked in.
fn draw_body(pen: CanvasRenderingContext2D, wriggle: F64, is_resting: Bool) {
  if not is_resting {
    pen.begin_path()
    for spread in [-0.35, 0.0, 0.35] {
      pen.move_to(-0.45 + spread + wriggle * 0.12, -0.5)
      pen.line_to(-0.45 - spread - wriggle * 0.12, 0.5)
    }

    pen.move_to(0.55, -0.3)
    pen.line_to(0.15, 0)
    pen.line_to(0.55, 0.3)
    pen.stroke()
  }

  body = if is_resting { "#b9c4cc" } else { "#fffaf0" }
  draw_segment(pen, -1.05, 0.5, 0.29, body)
  draw_segment(pen, -0.42, 0.22, 0.18, body)
  draw_segment(pen, 0.0, 0.29, 0.26, if is_resting { "#8896a3" } else { "#d9772b" })
}

fn draw_segment(pen: CanvasRenderingContext2D, x: F64, length: F64, girth: F64, color: Str) {
  pen.fill_style = color
  pen.begin_path()
  pen.ellipse(x, 0, length, girth, 0, 0, tau)
  pen.fill()
  pen.stroke()
}
