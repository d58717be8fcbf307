// The termites of one trunk. They walk the walls of the hollow to where it rings hardest, and chew.
// They only say where they'd bite, and the trunk decides whether a tile goes.
import random
import ./trunk { RingNumber, Side, Span, Spot, Trunk, bark, ring_count }

const termite_count = 26
const rings_a_second = 7.0
const seconds_a_tile = 7.5

// About how long a termite stays in a place that's dull or eaten out before it tries another.
const patience_seconds = 0.7

pub data Termite {
  side: Side,
  // In rings from the foot.
  height: F64,
  goal: RingNumber,
  // How much of a tile it has chewed through, from 0 to 1.
  chewed: F64,
}

pub type Colony { pub readonly termites: List<Termite>, rng: random.Rng }

pub fn Colony.new(seed: Int) -> Colony {
  var rng = random.stream(seed, 1), termites = List<Termite>()
  for i in 0..termite_count {
    goal = rng.below(ring_count)
    side = if i % 2 == 0 { Side.left } else { Side.right }
    termites.push(Termite {
      side,
      height: F64(goal),
      goal,
      chewed: F64(i + 1) / F64(termite_count),
    })
  }

  Colony { termites, rng }
}

pub fn Termite.has_arrived(self) -> Bool { @height == F64(@goal) }

// Wood gets harder toward the bark, and only yields where the air rings harder still. That's what
// rounds the chambers and leaves necks between them.
fn hardness(span: Span) -> F64 { 0.26 + 0.54 * F64(span.gone) / F64(span.reach - bark) }

fn yields(span: Span, ringing: F64) -> Bool { span.has_soft_wood() and ringing >= hardness(span) }

// Whether this ringing leaves the termites anything to eat.
pub fn has_food(wood: Trunk, ringing: [F64]) -> Bool {
  for i, ring in wood.rings {
    if yields(ring.left, ringing[i]) or yields(ring.right, ringing[i]) { return true }
  }

  false
}

// Lets the termites follow the ringing for a moment, and returns where they've chewed through.
pub fn Colony.work(edit self, wood: Trunk, ringing: [F64], seconds: F64) -> List<Spot> {
  // They never bite where the air rings less than a quarter as hard as it does at its hardest.
  claim every spot in result { spot.ring < ringing.size and ringing[spot.ring] >= 0.25 }

  var bites = List<Spot>()
  var restless = List<Int>()
  for i in 0..@termites.size {
    edit termite = @termites[i]
    spot = Spot { ring: termite.goal, side: termite.side }
    can_chew = yields(wood.span(spot), ringing[spot.ring])
    boredom = if can_chew { (1.0 - ringing[spot.ring]).powi(2) } else { 1.0 }
    if not termite.has_arrived() {
      termite.walk(seconds)
    } else if @rng.chance(boredom * seconds / patience_seconds) {
      restless.push(i)
    } else if can_chew and termite.chew(seconds) {
      bites.push(spot)
      restless.push(i)
    }
  }

  for i in restless { @choose_goal(i, wood, ringing) }

  bites
}

fn Termite.walk(edit self, seconds: F64) {
  stride = rings_a_second * seconds
  @height = F64(@goal).clamp(@height - stride, @height + stride)
}

// Returns true once it's through the tile.
fn Termite.chew(edit self, seconds: F64) -> Bool {
  @chewed += seconds / seconds_a_tile
  if @chewed < 1.0 { return false }
  @chewed = 0.0
  true
}

// A termite much prefers a loud ring, and of those one that's near, has soft wood and isn't
// crowded.
fn Colony.choose_goal(edit self, index: Int, wood: Trunk, ringing: [F64]) {
  termite = @termites[index]
  appeal = List.filled_by(ring_count, ring => {
    span = wood.span(Spot { ring, side: termite.side })
    softness = 0.2 + ringing[ring] - hardness(span)
    food = if yields(span, ringing[ring]) { softness.powi(3) } else { 0.0001 }
    trouble =
      (10.0 + (F64(ring) - termite.height).abs()) * @crowding(Spot { ring, side: termite.side })
    food * ringing[ring].powi(6) / trouble
  })

  @termites[index].goal = @rng.weighted(appeal) else return
}

// This is 1 where no termite is bound. Without it they'd all heap up in one chamber at a time.
fn Colony.crowding(self, spot: Spot) -> F64 {
  on_it = @termites.count(other => other.side == spot.side and other.goal == spot.ring)
  near = @termites.count(other => other.side == spot.side and (other.goal - spot.ring).abs() <= 2)
  F64(1 + 3 * on_it + near)
}
