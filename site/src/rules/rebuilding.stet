// Builds a layout again, or as much of it as the supplies allow.
import ./grid { Spot }
import ./plan { Layout, Material }
import ./worksite { Supplies, Tool, Worksite, amount }

pub fn rebuilt(original: Layout, supplies: Supplies) -> Worksite {
  claim result.supplies == supplies

  // Nothing is laid that the original didn't have in that very square.
  claim every spot: Spot {
    result.layout[spot] == plan.shell[spot] or result.layout[spot] == original[spot]
  }

  // Nothing is left out unless its pile has run out, and none does if the supplies cover it all.
  claim every spot: Spot, tool: Tool {
    if plan.shell[spot] == :air and original[spot] == tool.leaves {
      result.layout[spot] == original[spot]
        or (result.left_of(tool) == 0 and not supplies.cover(original))
    }
  }

  // No stone is left out of a column while any is laid further from the kitchen, or higher in that
  // column. Nothing else is left out of a row while any is laid higher, or further along that row.
  claim every gap: Spot, laid: Spot {
    if lacks(result, original, gap)
        and not original[gap].is_fixed
        and result.layout[laid] == original[gap] {
      further = grid.column_of(laid) - grid.column_of(gap)
      higher = grid.row_of(gap) - grid.row_of(laid)
      if original[gap] == :stone {
        further < 0 or (further == 0 and higher < 0)
      } else {
        higher < 0 or (higher == 0 and further < 0)
      }
    }
  }

  // Stone that's cut short doesn't warm the floor, and at most one column of it is.
  claim every a: grid.Column, b: grid.Column {
    if has_cut_short(result, original, a) and has_cut_short(result, original, b) { a == b }
  }

  var site = Worksite(supplies)
  order = grid.spots.sorted_by(spot => place_in_order(original[spot], spot))

  // Every square gets its turn, and the shell has none of the materials that come off a pile.
  prove every spot: Spot { order.has(spot) }
  prove plan.shell.all(material => material == :air or material.is_fixed)
  for i, spot in order {
    invariant every square: Spot {
      site.layout[square] == plan.shell[square] or site.layout[square] == original[square]
    }

    invariant every done in 0..i { has_tried(site, original, order[done]) }
    invariant every gap: Spot, laid: Spot {
      if lacks(site, original, gap)
          and not original[gap].is_fixed
          and site.layout[laid] == original[gap] {
        place_in_order(original[laid], laid) <= place_in_order(original[gap], gap)
      }
    }

    tool = Tool.all.first_where(listed => listed.leaves == original[spot]) else continue
    spec before = site
    site.use_tool(tool, spot)
    prove site.layout == before.layout or before.layout[spot] == :air
    prove every other: Tool {
      if before.left_of(other) == 0 { site.left_of(other) == 0 }
    }
  }

  proof uses_no_more(site.layout, original, :clay)
  proof uses_no_more(site.layout, original, :stone)
  proof uses_no_more(site.layout, original, :needles)
  proof uses_no_more(site.layout, original, :log)
  site
}

// Everything goes from the ground up, so a pile that runs out leaves off what was on top, and not
// what held that up. Stone goes a column at a time, since it has to reach the floor to warm it.
fn place_in_order(material: Material, spot: Spot) -> Int {
  (along, up) = (grid.column_of(spot), grid.rows - 1 - grid.row_of(spot))
  if material == :stone { along * grid.rows + up } else { up * grid.columns + along }
}

spec fn lacks(site: Worksite, original: Layout, spot: Spot) -> Bool {
  site.layout[spot] == :air and original[spot] != :air
}

// The column has some of the original's stone, but not all.
spec fn has_cut_short(site: Worksite, original: Layout, column: grid.Column) -> Bool {
  (any spot: Spot {
    grid.column_of(spot) == column and site.layout[spot] == :stone
  })
    and any spot: Spot {
      grid.column_of(spot) == column and original[spot] == :stone and lacks(site, original, spot)
    }
}

// The square has what the original had there, unless that pile ran out.
spec fn has_tried(site: Worksite, original: Layout, spot: Spot) -> Bool {
  every tool: Tool {
    if plan.shell[spot] == :air and original[spot] == tool.leaves {
      site.layout[spot] == original[spot] or site.left_of(tool) == 0
    }
  }
}

// Part of a layout has no more of a material than the whole, and has less if any was left out.
proof fn uses_no_more(part: [Material], whole: [Material], material: Material) {
  require part.size == whole.size
  require every i in 0..part.size {
    if part[i] == material { whole[i] == material }
  }

  claim amount(part, material) <= amount(whole, material)
  claim every i in 0..part.size {
    if whole[i] == material and part[i] != material {
      amount(part, material) < amount(whole, material)
    }
  }

  if part.size > 0 {
    uses_no_more(part[..part.size - 1], whole[..part.size - 1], material)
  }
}
