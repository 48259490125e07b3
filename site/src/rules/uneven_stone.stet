// The proof that heat takes longer to come up through more stone, in a house of any shape. Unlike
// thick_stone.stet, it allows for walls, clay, gaps, and heat that spreads sideways.
import ./grid { Spot }
import ./heat { Resistance }
import ./plan { Layout }

// A cold house, whose stone is kept at a steady heat below some depth in each column.
spec data Trial { layout: Layout, snugness: Resistance, fire: Size, depths: List<Int> }
  where depths.size == grid.columns

// With more stone above the heat, no square is ever ahead.
pub proof fn warms_later(thin: Trial, thick: Trial, minutes: u32) {
  require thick == Trial { ..thin, depths: thick.depths }
  require every column in 0..grid.columns { thin.depths[column] <= thick.depths[column] }
  claim heat.is_nowhere_warmer(heats_after(thick, minutes), heats_after(thin, minutes))

  if minutes > 0 {
    warms_later(thin, thick, minutes - 1)
    stays_below_fire(thick, minutes - 1)
    cool = stoked(thick, heats_after(thick, minutes - 1))
    warm = stoked(thin, heats_after(thin, minutes - 1))
    heat.keeps_order(cool, warm, thin.layout, thin.snugness)
  }
}

spec fn heats_after(trial: Trial, minutes: u32) -> [Int] {
  claim result.size == grid.size

  if minutes == 0 { return range_list(0, grid.size).map(_ => 0) }
  heat.soaked(stoked(trial, heats_after(trial, minutes - 1)), trial.layout, trial.snugness)
}

spec fn stoked(trial: Trial, heats: [Int]) -> [Int] {
  opaque

  require heats.size == grid.size
  claim result.size == grid.size
  claim every spot: Spot {
    result[spot] == if is_heated(trial, spot) { trial.fire } else { heats[spot] }
  }

  range_list(0, grid.size)
    .map(spot => if is_heated(trial, spot) { trial.fire } else { heats[spot] })
}

spec fn is_heated(trial: Trial, spot: Spot) -> Bool {
  trial.layout[spot] == :stone and grid.row_of(spot) > trial.depths[grid.column_of(spot)]
}

proof fn stays_below_fire(trial: Trial, minutes: u32) {
  claim heat.is_within(trial.fire, heats_after(trial, minutes), trial.layout)

  if minutes > 0 {
    stays_below_fire(trial, minutes - 1)
    heat.stays_within(trial.fire, stoked(trial, heats_after(trial, minutes - 1)), trial.layout)
  }
}
