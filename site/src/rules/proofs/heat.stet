// Lemmas about conduction. Each is shown of one pair of squares, then of a round, then of a minute.
part of heat

proof fn never_overshoots(limit: Int, heats: Heats, layout: Layout, round: Round, spot: Spot) {
  require is_within(limit, heats, layout)
  claim exact_temperature(layout[spot], traded(heats, layout, round, spot)) <= limit

  if leader_of(round, spot) is some(first) {
    second = first + round.step
    pair_evens_out(layout[first], heats[first], layout[second], heats[second], round.side)
  }
}

proof fn pair_evens_out(a: Material, a_heat: Int, b: Material, b_heat: Int, side: Side) {
  spec amount = passed(a, a_heat, b, b_heat, side)
  spec hotter = max(exact_temperature(a, a_heat), exact_temperature(b, b_heat))
  claim exact_temperature(a, a_heat - amount) <= hotter
    and exact_temperature(b, b_heat + amount) <= hotter
}

pub spec fn is_all_stone(layout: Layout) -> Bool {
  every spot: Spot { layout[spot] is :stone | :floor }
}

// Each row has one heat from end to end, and the column lists those from the top down.
pub spec fn is_layered(heats: [Int], column: [Int]) -> Bool {
  heats.size == grid.size
    and column.size == grid.rows
    and every spot: Spot { heats[spot] == column[grid.row_of(spot)] }
}

// A lone column of stone, once its even or its odd rows have traded with those below.
pub spec fn column_traded(column: [Int], parity: Int) -> [Int] {
  opaque

  claim result.size == column.size
  claim every row in 0..column.size { result[row] == layer_traded(column, parity, row) }

  range_list(0, column.size).map(row => layer_traded(column, parity, row))
}

pub spec fn layer_traded(column: [Int], parity: Int, row: Int) -> Int {
  require 0 <= row < column.size

  other = if row % 2 == parity { row + 1 } else { row - 1 }
  if other < 0 or other >= column.size { return column[row] }
  column[row] + (column[other] - column[row]) / stone_resistance
}

// In even layers of stone, every column goes on as if it stood alone.
pub proof fn layers_act_as_column(heats: [Int], layout: Layout, column: [Int]) {
  require is_all_stone(layout) and is_layered(heats, column)
  claim is_layered(conducted(heats, layout), column_traded(column_traded(column, 0), 1))

  once = after_round(heats, layout, :even_rows)
  twice = after_round(once, layout, :odd_rows)
  later = column_traded(column_traded(column, 0), 1)
  round_keeps_layers(heats, layout, :even_rows, column)
  round_keeps_layers(once, layout, :odd_rows, column_traded(column, 0))
  round_keeps_layers(twice, layout, :even_columns, later)
  round_keeps_layers(after_round(twice, layout, :even_columns), layout, :odd_columns, later)
}

proof fn round_keeps_layers(heats: [Int], layout: Layout, round: Round, column: [Int]) {
  require is_all_stone(layout) and is_layered(heats, column)

  spec later = if round.side == :below { column_traded(column, round.parity) } else { column }
  claim is_layered(after_round(heats, layout, round), later)

  prove every spot: Spot {
    traded(heats, layout, round, spot) == later[grid.row_of(spot)]
  } by {
    square_keeps_layer(heats, layout, round, column, spot)
  }
}

proof fn square_keeps_layer(heats: [Int], layout: Layout, round: Round, column: [Int], spot: Spot) {
  require is_all_stone(layout) and is_layered(heats, column)

  spec row = grid.row_of(spot)
  claim traded(heats, layout, round, spot)
    == if round.side == :below { layer_traded(column, round.parity, row) } else { column[row] }

  cases round
}
