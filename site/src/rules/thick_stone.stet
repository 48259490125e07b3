// The proof that thick stone always warms later and stays warm longer.
//
// It follows one upright column of stone, in which neighbors trade heat by `heat.flow`, and take
// turns just as they do in `heat.conduct`. Depth 0 is the floor, which also gives heat to the room.
import ./heat { Resistance }

spec data Slab {
  thickness: Size,
  snugness: Resistance,
  // The whole slab begins with this heat.
  start: Size,
  // The heat that's kept up under the slab, or none if the fire is out.
  fire: Size?,
}

// Two turns make a minute.
spec fn warmth(slab: Slab, turn: Size, depth: Size) -> Int {
  claim 0 <= result <= max(slab.start, slab.fire else 0)

  if turn == 0 { return slab.start }
  own = warmth(slab, turn - 1, depth)
  if (turn + depth) % 2 == 0 {
    if depth == 0 { return own - heat.flow(own, 0, slab.snugness) }
    return own + heat.flow(warmth(slab, turn - 1, depth - 1), own, heat.stone_resistance)
  }

  below = if depth < slab.thickness {
    warmth(slab, turn - 1, depth + 1)
  } else {
    slab.fire else own
  }

  own - heat.flow(own, below, heat.stone_resistance)
}

// Over the same steady fire, a cold slab is never ahead of a thinner one.
pub proof fn warms_later(thin: Slab, thick: Slab, turn: Size, depth: Size) {
  require thick == Slab { ..thin, thickness: thick.thickness }
  require depth <= thin.thickness < thick.thickness
  require thin.start == 0 and thin.fire is not none
  claim warmth(thick, turn, depth) <= warmth(thin, turn, depth)

  if turn > 0 {
    warms_later(thin, thick, turn - 1, depth)
    if depth > 0 { warms_later(thin, thick, turn - 1, depth - 1) }
    if depth < thin.thickness { warms_later(thin, thick, turn - 1, depth + 1) }
  }
}

// With the fire out, a slab is never cooler than a thinner one that began as warm.
pub proof fn stays_warm_longer(thin: Slab, thick: Slab, turn: Size, depth: Size) {
  require thick == Slab { ..thin, thickness: thick.thickness }
  require depth <= thin.thickness < thick.thickness
  require thin.fire is none
  claim warmth(thick, turn, depth) >= warmth(thin, turn, depth)

  if turn > 0 {
    cools_from_the_top(thick, turn - 1, depth)
    stays_warm_longer(thin, thick, turn - 1, depth)
    if depth > 0 { stays_warm_longer(thin, thick, turn - 1, depth - 1) }
    if depth < thin.thickness { stays_warm_longer(thin, thick, turn - 1, depth + 1) }
  }
}

proof fn cools_from_the_top(slab: Slab, turn: Size, depth: Size) {
  require slab.fire is none and depth < slab.thickness
  claim warmth(slab, turn, depth) <= warmth(slab, turn, depth + 1)

  if turn > 0 {
    cools_from_the_top(slab, turn - 1, depth)
    if depth > 0 { cools_from_the_top(slab, turn - 1, depth - 1) }
    if depth + 1 < slab.thickness { cools_from_the_top(slab, turn - 1, depth + 1) }
  }
}
