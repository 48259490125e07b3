// Lemmas about conduction. Each is shown of one round of trades, and then of a whole minute.
part of heat

pub spec fn is_all_stone(layout: Layout) -> Bool {
  every spot: Spot { layout[spot] is :stone | :floor }
}

// Each row has one heat from end to end, and the column lists those from the top down.
pub spec fn is_layered(heats: [Int], column: [Int]) -> Bool {
  heats.size == grid.size
    and column.size == grid.rows
    and every spot: Spot { heats[spot] == column[grid.row_of(spot)] }
}

// A lone column of stone, once its even or its odd rows have traded with those below.
pub spec fn column_traded(column: [Int], parity: Int) -> [Int] {
  opaque

  claim result.size == column.size
  claim every row in 0..column.size { result[row] == layer_traded(column, parity, row) }

  range_list(0, column.size).map(row => layer_traded(column, parity, row))
}

pub spec fn layer_traded(column: [Int], parity: Int, row: Int) -> Int {
  require 0 <= row < column.size

  other = if row % 2 == parity { row + 1 } else { row - 1 }
  if other < 0 or other >= column.size { return column[row] }
  column[row] + (column[other] - column[row]) / stone_resistance
}

// In even layers of stone, every column goes on as if it stood alone.
pub proof fn layers_act_as_column(heats: [Int], layout: Layout, column: [Int]) {
  require is_all_stone(layout) and is_layered(heats, column)
  claim is_layered(conducted(heats, layout), column_traded(column_traded(column, 0), 1))

  once = after_round(heats, layout, :even_rows)
  twice = after_round(once, layout, :odd_rows)
  later = column_traded(column_traded(column, 0), 1)

  // The rows trade as the column's squares do, and then there's nothing to pass sideways.
  proof {
    round_keeps_layers(heats, layout, :even_rows, column)
    round_keeps_layers(once, layout, :odd_rows, column_traded(column, 0))
    round_keeps_layers(twice, layout, :even_columns, later)
    round_keeps_layers(after_round(twice, layout, :even_columns), layout, :odd_columns, later)
  }
}

proof fn round_keeps_layers(heats: [Int], layout: Layout, round: Round, column: [Int]) {
  require is_all_stone(layout) and is_layered(heats, column)

  spec later = if round.side == :below { column_traded(column, round.parity) } else { column }
  claim is_layered(after_round(heats, layout, round), later)
}

pub spec fn is_nowhere_warmer(cool: [Int], warm: [Int]) -> Bool {
  cool.size == grid.size
    and warm.size == grid.size
    and every spot: Spot { cool[spot] <= warm[spot] }
}

// In any house, more heat in one square never leaves another with less.
pub proof fn keeps_order(cool: [Int], warm: [Int], layout: Layout, snugness: Resistance) {
  require is_nowhere_warmer(cool, warm)
  claim is_nowhere_warmer(soaked(cool, layout, snugness), soaked(warm, layout, snugness))

  (cool_1, warm_1) = (after_round(cool, layout, :even_rows), after_round(warm, layout, :even_rows))
  (cool_2, warm_2) =
    (after_round(cool_1, layout, :odd_rows), after_round(warm_1, layout, :odd_rows))
  (cool_3, warm_3) =
    (after_round(cool_2, layout, :even_columns), after_round(warm_2, layout, :even_columns))

  // The order survives each of the four rounds in turn.
  proof {
    round_keeps_order(cool, warm, layout, :even_rows)
    round_keeps_order(cool_1, warm_1, layout, :odd_rows)
    round_keeps_order(cool_2, warm_2, layout, :even_columns)
    round_keeps_order(cool_3, warm_3, layout, :odd_columns)
  }

  (less, more) = (conducted(cool, layout), conducted(warm, layout))
  prove every spot: Spot {
    kept(layout[spot], less[spot], snugness) <= kept(layout[spot], more[spot], snugness)
  }
}

proof fn round_keeps_order(cool: [Int], warm: [Int], layout: Layout, round: Round) {
  require is_nowhere_warmer(cool, warm)
  claim is_nowhere_warmer(after_round(cool, layout, round), after_round(warm, layout, round))
}

pub proof fn stays_within(limit: Int, heats: [Int], layout: Layout) {
  require is_within(limit, heats, layout)
  claim is_within(limit, conducted(heats, layout), layout)

  once = after_round(heats, layout, :even_rows)
  twice = after_round(once, layout, :odd_rows)

  // No trade overshoots, in any of the four rounds.
  proof {
    round_stays_within(limit, heats, layout, :even_rows)
    round_stays_within(limit, once, layout, :odd_rows)
    round_stays_within(limit, twice, layout, :even_columns)
    round_stays_within(limit, after_round(twice, layout, :even_columns), layout, :odd_columns)
  }
}

proof fn round_stays_within(limit: Int, heats: [Int], layout: Layout, round: Round) {
  require is_within(limit, heats, layout)
  claim is_within(limit, after_round(heats, layout, round), layout)
}
