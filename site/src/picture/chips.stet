// An eaten tile tumbles down the hollow, skids out at the foot and lies where it lands.
import browser
import random
import ../rules/tree { Bite }
import ./enamel { Glaze, coral, cream, peach }
import ./layout { ring_y, tile_x }

// In tiles a second, each second.
const gravity = 30.0
const skid_seconds = 0.5
const fallen_size = 0.62

// `number` counts the tree's eaten tiles from 0, and decides where this one will lie.
pub data Chip { number: Int, x: F64, y: F64, seconds: F64 = 0.0 }

data Landing { x: F64, y: F64, glaze: Glaze }

// No trunk has more tiles than this.
const landings = List.filled_by(1400, number => landing(number))

// Later tiles roll further.
fn landing(number: Int) -> Landing {
  var rng = random.stream(1, number)
  reach = 4.0 + F64(number).sqrt() * 0.75
  across = rng.float() + rng.float() - 1.0
  Landing {
    x: across * reach,
    y: 1.5 + rng.float() * min(reach * 0.22, 2.9) * (1.0 - across * across),
    glaze: if rng.chance(0.3) {
      peach.toward(coral, rng.float())
    } else {
      peach.toward(cream, rng.float())
    },
  }
}

pub fn Chip.of(bite: Bite, number: Int, bends: [F64]) -> Chip {
  ring = bite.spot.ring
  Chip { number, x: tile_x(bends[ring], bite.spot.side, bite.depth), y: ring_y(F64(ring)) }
}

fn Chip.fall_seconds(self) -> F64 { 0.25 + (-2.0 * @y / gravity).sqrt() }

pub fn Chip.has_landed(self) -> Bool { @seconds >= @fall_seconds() + skid_seconds }

fn Chip.position(self, bends: [F64]) -> (F64, F64) {
  skid = (@seconds - @fall_seconds()) / skid_seconds
  if skid > 0.0 {
    end = landings[@number]
    return (end.x * skid, end.y * skid.sqrt())
  }

  // It slips to the middle before it has dropped far, since that's the way through the necks.
  y = @y * (1.0 - (@seconds / @fall_seconds()).pow(2.5))
  middle = bends[(-y).to_int_clamped(0, bends.size - 1)]
  (middle + (@x - middle) * (-@seconds * 5.0).exp(), y)
}

pub fn Chip.draw(self, pen: CanvasRenderingContext2D, bends: [F64]) {
  (x, y) = @position(bends)
  size = fallen_size + 0.6 * (-@seconds).exp()
  pen.save()
  pen.translate(x, y)
  pen.rotate(@seconds * (F64(@number % 5) - 2.5) * 3.0)
  pen.scale(size, size)
  enamel.lay_tile(pen, 0.0, 0.0, landings[@number].glaze)
  pen.restore()
}

pub fn draw_fallen(pen: CanvasRenderingContext2D, count: Int, falling: [Chip]) {
  for number, lying in landings[..count] {
    if falling.any(chip => chip.number == number) { continue }
    pen.fill_style = lying.glaze.css()
    pen.fill_rect(lying.x - fallen_size / 2.0, lying.y - 0.2, fallen_size, 0.4)
  }
}
