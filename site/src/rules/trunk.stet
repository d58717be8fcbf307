// A trunk is a stack of rings, from its foot to its crown. Each ring is a row of tiles with a gap
// in the middle, and the gaps together are the hollow.
import json { Json }
import math { tau }
import random

pub const ring_count = 48

// The outer wall is this many tiles thick.
pub const bark = 2

// No side of a ring has more tiles than this.
pub const longest_reach = 14

pub type RingNumber = Int where 0 <= it < ring_count
pub type Side = left | right

// One side of a ring. Of the `reach` tiles from the middle to the open air, the first `gone` are
// hollow. The breath always has a way through, and the bark is always whole.
pub data Span { reach: Int, gone: Int }
  where 1 <= gone < reach <= longest_reach and reach - gone >= bark

pub data Ring { left: Span, right: Span }
pub data Trunk { rings: List<Ring> } where rings.size == ring_count
pub Trunk is Json

// A place on the wall of the hollow.
pub data Spot { ring: RingNumber, side: Side }

pub fn Span.has_soft_wood(self) -> Bool { @reach - @gone > bark }

pub fn Ring.width(self) -> Int { @left.gone + @right.gone }

// A young trunk flares at the foot, tapers to the crown and has a hollow just two tiles wide.
pub fn Trunk.grow(seed: Int) -> Trunk {
  var rng = random.new(seed)
  (left_phase, right_phase) = (rng.float() * tau, rng.float() * tau)
  girth = 9.6 + rng.float() * 1.8
  Trunk {
    rings: List.filled_by(ring_count, ring => Ring {
      left: young_span(ring, girth, left_phase),
      right: young_span(ring, girth, right_phase),
    }),
  }
}

// The flare, the taper and the ripple together move the reach by under 0.9 of a tile from one ring
// to the next, so the wall is joined whatever the seed.
fn young_span(ring: Int, girth: F64, phase: F64) -> Span {
  height = F64(ring) / F64(ring_count)
  flare = 3.0 * (-height * 14.0).exp()
  reach = girth - 2.6 * height + flare + 0.45 * (phase + height * 8.0).sin()
  Span { reach: reach.round().to_int_clamped(bark + 2, longest_reach), gone: 1 }
}

pub fn Trunk.span(self, spot: Spot) -> Span {
  match spot.side {
    :left => @rings[spot.ring].left
    :right => @rings[spot.ring].right
  }
}

// Whether each ring's bark lies on some of the next one's. To touch at a corner isn't enough, since
// the trunk's bend would open a gap there.
pub fn Trunk.is_wall_joined(self) -> Bool {
  every i in 1..ring_count {
    (@rings[i].left.reach - @rings[i - 1].left.reach).abs() < bark
      and (@rings[i].right.reach - @rings[i - 1].right.reach).abs() < bark
  }
}

// How many tiles wide the hollow is at each ring.
pub fn Trunk.widths(self) -> List<Int> {
  claim result.size == ring_count
  claim every i, ring in @rings { result[i] == ring.left.gone + ring.right.gone }

  @rings.map(ring => ring.width())
}

pub fn Trunk.tiles_eaten(self) -> Int { @rings.sum(ring => ring.width() - 2) }

// How much of the wood that can be eaten has been, rounded down.
pub fn Trunk.percent_eaten(self) -> Int {
  edible = @rings.sum(ring => ring.left.reach + ring.right.reach - 2 * bark - 2)
  if edible == 0 { 100 } else { @tiles_eaten() * 100 / edible }
}

// The later trunk has the same outline, and every tile that was gone is still gone.
pub spec fn no_wood_returned(earlier: Trunk, later: Trunk) -> Bool {
  every i in 0..ring_count {
    later.rings[i].left.reach == earlier.rings[i].left.reach
      and later.rings[i].right.reach == earlier.rings[i].right.reach
      and later.rings[i].left.gone >= earlier.rings[i].left.gone
      and later.rings[i].right.gone >= earlier.rings[i].right.gone
  }
}

pub proof fn wall_stays_joined(earlier: Trunk, later: Trunk) {
  require earlier.is_wall_joined() and no_wood_returned(earlier, later)
  claim later.is_wall_joined()
}

// Takes one tile from the wall of the hollow, or returns false if only bark is left there.
pub fn Trunk.bite(edit self, spot: Spot) -> Bool {
  claim no_wood_returned(old self, self)
  claim result == ((old self).span(spot).reach - (old self).span(spot).gone > bark)
  claim every other: Spot {
    @span(other).gone
      == (old self).span(other).gone + (if result and other == spot { 1 } else { 0 })
  }

  span = @span(spot)
  if not span.has_soft_wood() { return false }
  bitten = Span { ..span, gone: span.gone + 1 }
  match spot.side {
    :left => @rings[spot.ring].left = bitten
    :right => @rings[spot.ring].right = bitten
  }

  true
}

// A tile has gone from the pooled trunk just if it's gone from either of the others. Only a damaged
// save has another outline, and then its bites stop at our bark.
pub spec fn bites_pooled(ours: Trunk, theirs: Trunk, pooled: Trunk) -> Bool {
  every i in 0..ring_count {
    is_deeper_of(ours.rings[i].left, theirs.rings[i].left, pooled.rings[i].left)
      and is_deeper_of(ours.rings[i].right, theirs.rings[i].right, pooled.rings[i].right)
  }
}

spec fn is_deeper_of(ours: Span, theirs: Span, pooled: Span) -> Bool {
  pooled.reach == ours.reach and pooled.gone == min(max(ours.gone, theirs.gone), ours.reach - bark)
}

// Also takes the tiles that have gone from another copy of this trunk.
pub fn Trunk.catch_up(edit self, other: Trunk) {
  claim no_wood_returned(old self, self)
  claim bites_pooled(old self, other, self)

  @rings = List.filled_by(ring_count, i => Ring {
    left: @rings[i].left.deepened_to(other.rings[i].left.gone),
    right: @rings[i].right.deepened_to(other.rings[i].right.gone),
  })
}

fn Span.deepened_to(self, gone: Int) -> Span {
  Span { ..self, gone: gone.clamp(@gone, @reach - bark) }
}
