// Lemmas about conduction. Each is shown of one pair of squares, then of a round, then of a minute.
part of heat

pub spec fn is_all_stone(layout: Layout) -> Bool {
  every spot: Spot { layout[spot] is :stone | :floor }
}

// Each row has one heat from end to end, and the column lists those from the top down.
pub spec fn is_layered(heats: [Int], column: [Int]) -> Bool {
  heats.size == grid.size
    and column.size == grid.rows
    and every spot: Spot { heats[spot] == column[grid.row_of(spot)] }
}

// A lone column of stone, once its even or its odd rows have traded with those below.
pub spec fn column_traded(column: [Int], parity: Int) -> [Int] {
  opaque

  claim result.size == column.size
  claim every row in 0..column.size { result[row] == layer_traded(column, parity, row) }

  range_list(0, column.size).map(row => layer_traded(column, parity, row))
}

pub spec fn layer_traded(column: [Int], parity: Int, row: Int) -> Int {
  require 0 <= row < column.size

  other = if row % 2 == parity { row + 1 } else { row - 1 }
  if other < 0 or other >= column.size { return column[row] }
  column[row] + (column[other] - column[row]) / stone_resistance
}

// In even layers of stone, every column goes on as if it stood alone.
pub proof fn layers_act_as_column(heats: [Int], layout: Layout, column: [Int]) {
  require is_all_stone(layout) and is_layered(heats, column)
  claim is_layered(conducted(heats, layout), column_traded(column_traded(column, 0), 1))

  once = after_round(heats, layout, :even_rows)
  twice = after_round(once, layout, :odd_rows)
  later = column_traded(column_traded(column, 0), 1)
  round_keeps_layers(heats, layout, :even_rows, column)
  round_keeps_layers(once, layout, :odd_rows, column_traded(column, 0))
  round_keeps_layers(twice, layout, :even_columns, later)
  round_keeps_layers(after_round(twice, layout, :even_columns), layout, :odd_columns, later)
}

proof fn round_keeps_layers(heats: [Int], layout: Layout, round: Round, column: [Int]) {
  require is_all_stone(layout) and is_layered(heats, column)

  spec later = if round.side == :below { column_traded(column, round.parity) } else { column }
  claim is_layered(after_round(heats, layout, round), later)

  prove every spot: Spot {
    traded(heats, layout, round, spot) == later[grid.row_of(spot)]
  } by {
    square_keeps_layer(heats, layout, round, column, spot)
  }
}

proof fn square_keeps_layer(heats: [Int], layout: Layout, round: Round, column: [Int], spot: Spot) {
  require is_all_stone(layout) and is_layered(heats, column)

  spec row = grid.row_of(spot)
  claim traded(heats, layout, round, spot)
    == if round.side == :below { layer_traded(column, round.parity, row) } else { column[row] }

  cases round
}

pub spec fn is_nowhere_warmer(cool: [Int], warm: [Int]) -> Bool {
  cool.size == grid.size
    and warm.size == grid.size
    and every spot: Spot { cool[spot] <= warm[spot] }
}

// In any house, more heat in one square never leaves another with less.
pub proof fn keeps_order(cool: [Int], warm: [Int], layout: Layout, snugness: Resistance) {
  require is_nowhere_warmer(cool, warm)
  claim is_nowhere_warmer(soaked(cool, layout, snugness), soaked(warm, layout, snugness))

  (cool_1, warm_1) = (after_round(cool, layout, :even_rows), after_round(warm, layout, :even_rows))
  (cool_2, warm_2) =
    (after_round(cool_1, layout, :odd_rows), after_round(warm_1, layout, :odd_rows))
  (cool_3, warm_3) =
    (after_round(cool_2, layout, :even_columns), after_round(warm_2, layout, :even_columns))
  round_keeps_order(cool, warm, layout, :even_rows)
  round_keeps_order(cool_1, warm_1, layout, :odd_rows)
  round_keeps_order(cool_2, warm_2, layout, :even_columns)
  round_keeps_order(cool_3, warm_3, layout, :odd_columns)
  (less, more) = (conducted(cool, layout), conducted(warm, layout))
  prove every spot: Spot {
    kept(layout[spot], less[spot], snugness) <= kept(layout[spot], more[spot], snugness)
  } by {
    more_is_kept(layout[spot], less[spot], more[spot], snugness)
  }
}

proof fn more_is_kept(material: Material, less: Int, more: Int, snugness: Resistance) {
  require less <= more
  claim kept(material, less, snugness) <= kept(material, more, snugness)
}

proof fn round_keeps_order(cool: [Int], warm: [Int], layout: Layout, round: Round) {
  require is_nowhere_warmer(cool, warm)
  claim is_nowhere_warmer(after_round(cool, layout, round), after_round(warm, layout, round))

  prove every spot: Spot {
    traded(cool, layout, round, spot) <= traded(warm, layout, round, spot)
  } by {
    if leader_of(round, spot) is some(a) {
      b = a + round.step
      pair_keeps_order(layout[a], cool[a], warm[a], layout[b], cool[b], warm[b], round.side)
    }
  }
}

proof fn pair_keeps_order(
  a: Material,
  a_cool: Int,
  a_warm: Int,
  b: Material,
  b_cool: Int,
  b_warm: Int,
  side: Side,
) {
  require a_cool <= a_warm and b_cool <= b_warm

  spec if_cool = passed(a, a_cool, b, b_cool, side)
  spec if_warm = passed(a, a_warm, b, b_warm, side)
  claim a_cool - if_cool <= a_warm - if_warm and b_cool + if_cool <= b_warm + if_warm
}

pub proof fn stays_within(limit: Int, heats: [Int], layout: Layout) {
  require is_within(limit, heats, layout)
  claim is_within(limit, conducted(heats, layout), layout)

  once = after_round(heats, layout, :even_rows)
  twice = after_round(once, layout, :odd_rows)
  round_stays_within(limit, heats, layout, :even_rows)
  round_stays_within(limit, once, layout, :odd_rows)
  round_stays_within(limit, twice, layout, :even_columns)
  round_stays_within(limit, after_round(twice, layout, :even_columns), layout, :odd_columns)
}

proof fn round_stays_within(limit: Int, heats: [Int], layout: Layout, round: Round) {
  require is_within(limit, heats, layout)
  claim is_within(limit, after_round(heats, layout, round), layout)

  prove every spot: Spot {
    exact_temperature(layout[spot], traded(heats, layout, round, spot)) <= limit
  } by {
    if leader_of(round, spot) is some(a) {
      b = a + round.step
      pair_evens_out(layout[a], heats[a], layout[b], heats[b], round.side)
    }
  }
}

proof fn pair_evens_out(a: Material, a_heat: Int, b: Material, b_heat: Int, side: Side) {
  spec amount = passed(a, a_heat, b, b_heat, side)
  spec hotter = max(exact_temperature(a, a_heat), exact_temperature(b, b_heat))
  claim exact_temperature(a, a_heat - amount) <= hotter
    and exact_temperature(b, b_heat + amount) <= hotter
}
