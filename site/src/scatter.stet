// Dots the meadow with trees and sheep, wherever they won't be in the river's way.
import random
import ./layout { Layout, Point, source_height, source_width }
import ./river { River }

// `reach` is how far an ornament spreads from its middle, and `weight` is how common it is.
pub table Kind | reach: F64 | weight: F64 {
  oak          | 30.0       | 2.5
  fir          | 30.0       | 2.0
  sheep        | 18.0       | 1.0
  flowers      | 10.0       | 2.5
  tuft         | 8.0        | 4.0
}

pub data Ornament { kind: Kind, middle: Point }

const cell = 74.0

// The ornaments come from the top down, so that a nearer one is drawn over one behind it.
pub fn ornaments(river: River, plan: Layout) -> List<Ornament> {
  seed = river.pools.sum(pool => pool.answer.bytes.sum(letter => Int(letter)))
  weights = Kind.all.map(kind => kind.weight)
  columns = (plan.width / cell / 2.0).ceil().to_int_clamped(0, 30)
  rows = ((plan.shore - plan.horizon - 90.0) / cell).ceil().to_int_clamped(0, 30)
  var found = List<Ornament>()
  for row in 0..rows {
    for column in -columns..columns {
      // Each cell has its own random numbers, so that resizing the window doesn't reshuffle them.
      var rng = random.stream(seed, row * 100 + column + 50)
      kind = Kind.all[rng.weighted(weights) else panic("the weights are positive")]
      x = (F64(column) + rng.float()) * cell
      middle = Point { x, y: plan.horizon + 22.0 + (F64(row) + rng.float()) * cell }
      if rng.chance(0.6) and is_clear(river, plan, middle, kind.reach) {
        found.push(Ornament { kind, middle })
      }
    }
  }

  found.sorted_by(ornament => ornament.middle.y)
}

fn is_clear(river: River, plan: Layout, point: Point, reach: F64) -> Bool {
  if point.y + reach > plan.shore - 52.0 { return false }
  for at, spot in plan.spots {
    // A spring has its source above it, and a junction has its notes below.
    is_spring = river.pools[at].meeting is none
    above = plan.tile_height + if is_spring { source_height * plan.scale } else { 12.0 }
    below = plan.tile_height + if is_spring { 0.0 } else { 18.0 }
    half_width = max(spot.width + 40.0, source_width * plan.scale) / 2.0
    is_level = -above - reach < point.y - spot.center.y < below + reach
    if is_level and (point.x - spot.center.x).abs() < half_width + reach { return false }

    stream = plan.stream(river, at)
    for step in 0..=10 {
      near = stream.at(F64(step) / 10.0)
      if (near.x - point.x).hypot(near.y - point.y) < reach + 26.0 { return false }
    }
  }

  true
}
