// The parts of a tree that never change: its wood as it grew, and its two leafy boughs.
import browser
import random
import ../rules/trunk { Side, Spot, Trunk, bark, ring_count }
import ./enamel { Bounds, Glaze, Sheet, coral, cream, jade, mint, night, peach }
import ./layout { outward, ring_y, tile_x }

pub fn paint_wood(seed: Int, wood: Trunk, pixels_a_tile: F64) -> Sheet {
  bends = layout.bends(seed)
  bounds = Bounds { left: -17.0, top: -F64(ring_count), width: 34.0, height: F64(ring_count + 1) }
  Sheet(bounds, pixels_a_tile, pen => {
    var rng = random.stream(seed, 3)
    for ring in 0..ring_count {
      (left, right) = (wood.rings[ring].left.reach, wood.rings[ring].right.reach)
      pen.fill_style = coral.toward(night, 0.55).css()
      pen.fill_rect(bends[ring] - F64(left), -ring - 1, left + right, 1)
      for side in Side.all {
        reach = wood.span(Spot { ring, side }).reach
        for depth in 0..reach {
          glaze = wood_glaze(depth, reach, rng.float())
          enamel.lay_tile(pen, tile_x(bends[ring], side, depth), ring_y(F64(ring)), glaze)
        }
      }
    }

    lay_sill(pen, wood)
  })
}

// The foot is sealed, apart from the gap that the breath comes in by.
fn lay_sill(pen: CanvasRenderingContext2D, wood: Trunk) {
  for side in Side.all {
    for depth in 1..=wood.span(Spot { ring: 0, side }).reach {
      enamel.lay_tile(pen, tile_x(0.0, side, depth), 0.5, mint.toward(jade, F64(depth) / 20.0))
    }
  }
}

// Peach heartwood pales to cream sapwood, inside mint bark. No two tiles are fired quite alike.
pub fn wood_glaze(depth: Int, reach: Int, firing: F64) -> Glaze {
  if depth == reach - 1 { return mint.toward(jade, 0.15 + firing * 0.45) }
  if depth >= reach - bark { return mint.toward(cream, firing * 0.3) }
  paleness = F64(depth) / F64(reach - bark) * 2.0 - 0.85 + firing * 0.55
  if paleness < 0.0 { peach.toward(coral, -paleness) } else { peach.toward(cream, paleness) }
}

// A bough is drawn from where it joins the trunk.
pub fn paint_bough(seed: Int, side: Side, pixels_a_tile: F64) -> Sheet {
  left = if side == :left { -28.0 } else { -8.0 }
  Sheet(Bounds { left, top: -14.0, width: 36.0, height: 25.0 }, pixels_a_tile, pen => {
    var rng = random.stream(seed, 4 + Int(side)), tips = List<(F64, F64)>()
    for (x, y) in [(1.0, -8.0), (7.0, -8.5), (13.5, -6.5), (18.0, -2.0), (9.0, -1.0), (13.0, 3.0)] {
      tips.push((x + rng.float() * 3.0 - 1.5, y + rng.float() * 2.0 - 1.0))
    }

    pen.scale(outward(side), 1)
    for (x, y) in tips { hang_leaves(pen, x, y, jade.toward(night, 0.25), edit rng) }
    for (x, y) in tips { lay_branch(pen, x, y) }
    for (x, y) in tips { hang_leaves(pen, x, y - 0.4, mint, edit rng) }
  })
}

// A branch is a curving, tapering row of tiles.
fn lay_branch(pen: CanvasRenderingContext2D, tip_x: F64, tip_y: F64) {
  count = (tip_x.hypot(tip_y - 2.0) * 1.15).to_int_clamped(1, 40)
  var x = 0.0, y = 2.0
  for i in 1..=count {
    along = F64(i) / F64(count)
    (next_x, next_y) = (tip_x * along, 2.0 + (tip_y - 2.0) * along - 9.0 * along * (1.0 - along))
    pen.save()
    pen.translate((x + next_x) / 2.0, (y + next_y) / 2.0)
    pen.rotate((next_y - y).atan2(next_x - x))
    pen.scale((next_x - x).hypot(next_y - y), 1.25 - along)
    enamel.lay_tile(pen, 0.0, 0.0, cream.toward(mint, 0.8 - along * 1.6))
    pen.restore()
    (x, y) = (next_x, next_y)
  }
}

// Gum leaves are long and curved, and hang in sprays. The young ones are peach.
fn hang_leaves(pen: CanvasRenderingContext2D, x: F64, y: F64, glaze: Glaze, edit rng: random.Rng) {
  pen.stroke_style = night.css()
  pen.line_width = 0.09
  for _ in 0..17 {
    across = rng.float() * 2.0 - 1.0
    (length, curl) = (3.0 + rng.float() * 1.6, -across.sign() * 0.4)
    tint = if rng.chance(0.12) { peach } else if rng.chance(0.3) { cream } else { jade }
    pen.fill_style = glaze.toward(
      tint,
      if tint == peach and glaze == mint { 1.0 } else { rng.float() * 0.4 },
    ).css()
    pen.save()
    pen.translate(x + across * 2.4, y + across * across - rng.float() * 1.8 + 0.5)
    pen.rotate(-across * 1.0 + rng.float() * 0.6 - 0.3)
    pen.begin_path()
    pen.move_to(0, 0)
    pen.quadratic_curve_to(0.9 - curl, length * 0.35, curl, length)
    pen.quadratic_curve_to(-0.9 - curl, length * 0.35, 0, 0)
    pen.fill()
    pen.stroke()
    pen.restore()
  }
}
