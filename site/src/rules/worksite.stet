// One grandchild's hurried minute of building.
import ./damper { Setting }
import ./gravity
import ./grid { Spot }
import ./plan { Layout, Material }

pub const minute_ms = 60_000

pub table Tool | leaves: Material {
  clay         | :clay
  stone        | :stone
  logs         | :log
  needles      | :needles
  dig          | :air
}

// How many squares of each material a grandchild is given.
pub data Supplies { clay: Size, stone: Size, needles: Size, logs: Size }

// Whether there's enough on every pile to build the whole of this house.
pub fn Supplies.cover(self, house: Layout) -> Bool {
  amount(house, :clay) <= @clay
    and amount(house, :stone) <= @stone
    and amount(house, :needles) <= @needles
    and amount(house, :log) <= @logs
}

pub type Worksite {
  pub readonly supplies: Supplies,
  pub readonly layout: Layout,
  pub readonly ms_left: Size,
  pub readonly drops_at: Setting = damper.left_open,
}
  // Nobody builds or burns more than they were given.
  claim amount(@layout, :clay) <= @supplies.clay and amount(@layout, :stone) <= @supplies.stone
  claim amount(@layout, :needles) <= @supplies.needles and amount(@layout, :log) <= @supplies.logs
  // Nobody knocks a hole in grandmother's house.
  claim every spot in 0..grid.size {
    if plan.shell[spot].is_fixed { @layout[spot] == plan.shell[spot] }
  }
  // Nor does anyone add to it.
  claim every spot in 0..grid.size { @layout[spot].is_fixed == plan.shell[spot].is_fixed }
  // Nobody is given more time, or more supplies, along the way.
  claim every method { @ms_left <= old @ms_left and @supplies == old @supplies }
  // The damper stays as it was set.
  claim every method except [set_damper] { @drops_at == old @drops_at }

pub fn amount(layout: [Material], material: Material) -> Int {
  layout.count(other => other == material)
}

pub fn Worksite.new(supplies: Supplies) -> Worksite {
  Worksite { supplies, layout: plan.shell, ms_left: minute_ms }
}

// Returns none for digging, which never runs out.
pub fn Worksite.left_of(self, tool: Tool) -> Int? {
  given = match tool {
    :clay => @supplies.clay
    :stone => @supplies.stone
    :needles => @supplies.needles
    :logs => @supplies.logs
    :dig => return none
  }

  given - amount(@layout, tool.leaves)
}

pub fn Worksite.is_over(self) -> Bool { @ms_left == 0 }
pub fn Worksite.is_empty(self) -> Bool { @layout == plan.shell }

// A material only goes into an empty square, and whatever is dug out goes back on its pile.
pub fn Worksite.use_tool(edit self, tool: Tool, spot: Spot) {
  claim if old @ms_left == 0 { identical(self, old self) }
  claim every other in 0..grid.size { other == spot or @layout[other] == (old @layout)[other] }
  claim @ms_left == old @ms_left

  // Nobody is refused what they still have, while there's time and room for it.
  spec was = (old @layout)[spot]
  spec can_work = if (old self).left_of(tool) is some(left) {
    left > 0 and was == :air
  } else {
    not was.is_fixed
  }

  claim @layout[spot] == if old @ms_left > 0 and can_work { tool.leaves } else { was }

  if @is_over() or @layout[spot].is_fixed { return }
  if @left_of(tool) is some(left) and (left == 0 or @layout[spot] != :air) { return }
  @layout[spot] = tool.leaves
}

pub fn Worksite.lay_house(edit self, house: Layout) {
  // Nobody loses their own work to it, and it changes neither the time nor the damper.
  claim if old @ms_left > 0 and old @layout == plan.shell {
    identical(self, Worksite { ..old self, layout: rebuilt(house, @supplies).layout })
  } else {
    identical(self, old self)
  }

  if @is_empty() and not @is_over() { @layout = rebuilt(house, @supplies).layout }
}

// As much of a house as these supplies will build.
pub fn rebuilt(house: Layout, supplies: Supplies) -> Worksite {
  claim result.supplies == supplies

  // Nothing is laid that the house didn't have in that very square.
  claim every spot: Spot {
    result.layout[spot] == plan.shell[spot] or result.layout[spot] == house[spot]
  }

  // Nothing is left out unless its pile has run out, and none does if the supplies cover the house.
  claim every spot: Spot, tool: Tool {
    if plan.shell[spot] == :air and house[spot] == tool.leaves {
      result.layout[spot] == house[spot]
        or (result.left_of(tool) == 0 and not supplies.cover(house))
    }
  }

  // No stone is left out of a column while any is laid further from the kitchen, or higher in that
  // column. Nothing else is left out of a row while any is laid higher, or further along that row.
  claim every gap: Spot, laid: Spot {
    if result.lacks(house, gap) and not house[gap].is_fixed and result.layout[laid] == house[gap] {
      further = grid.column_of(laid) - grid.column_of(gap)
      higher = grid.row_of(gap) - grid.row_of(laid)
      if house[gap] == :stone {
        further < 0 or (further == 0 and higher < 0)
      } else {
        higher < 0 or (higher == 0 and further < 0)
      }
    }
  }

  // Stone that's cut short doesn't warm the floor, and at most one column of it is.
  claim every a: grid.Column, b: grid.Column {
    if result.has_cut_short(house, a) and result.has_cut_short(house, b) { a == b }
  }

  var site = Worksite(supplies)
  order = grid.spots.sorted_by(spot => place_in_order(house[spot], spot))

  // Every square gets its turn, and the shell has none of the materials that come off a pile.
  prove every spot: Spot { order.has(spot) }
  prove plan.shell.all(material => material == :air or material.is_fixed)
  for i, spot in order {
    invariant every square: Spot {
      site.layout[square] == plan.shell[square] or site.layout[square] == house[square]
    }

    invariant every done in 0..i { site.has_tried(house, order[done]) }
    invariant every gap: Spot, laid: Spot {
      if site.lacks(house, gap) and not house[gap].is_fixed and site.layout[laid] == house[gap] {
        place_in_order(house[laid], laid) <= place_in_order(house[gap], gap)
      }
    }

    tool = Tool.all.first_where(listed => listed.leaves == house[spot]) else continue
    spec before = site
    site.use_tool(tool, spot)
    prove site.layout == before.layout or before.layout[spot] == :air
    prove every other: Tool {
      if before.left_of(other) == 0 { site.left_of(other) == 0 }
    }
  }

  proof uses_no_more(site.layout, house, :clay)
  proof uses_no_more(site.layout, house, :stone)
  proof uses_no_more(site.layout, house, :needles)
  proof uses_no_more(site.layout, house, :log)
  site
}

// Everything goes from the ground up, so a pile that runs out leaves off what was on top, and not
// what held that up. Stone goes a column at a time, since it has to reach the floor to warm it.
fn place_in_order(material: Material, spot: Spot) -> Int {
  (along, up) = (grid.column_of(spot), grid.rows - 1 - grid.row_of(spot))
  if material == :stone { along * grid.rows + up } else { up * grid.columns + along }
}

spec fn Worksite.lacks(self, house: Layout, spot: Spot) -> Bool {
  @layout[spot] == :air and house[spot] != :air
}

// The column has some of the house's stone, but not all.
spec fn Worksite.has_cut_short(self, house: Layout, column: grid.Column) -> Bool {
  (any spot: Spot { grid.column_of(spot) == column and @layout[spot] == :stone })
    and any spot: Spot {
      grid.column_of(spot) == column and house[spot] == :stone and @lacks(house, spot)
    }
}

// The square has what the house had there, unless that pile ran out.
spec fn Worksite.has_tried(self, house: Layout, spot: Spot) -> Bool {
  every tool: Tool {
    if plan.shell[spot] == :air and house[spot] == tool.leaves {
      @layout[spot] == house[spot] or @left_of(tool) == 0
    }
  }
}

// Part of a house has no more of a material than the whole, and has less if any was left out.
proof fn uses_no_more(part: [Material], whole: [Material], material: Material) {
  require part.size == whole.size
  require every i in 0..part.size {
    if part[i] == material { whole[i] == material }
  }

  claim amount(part, material) <= amount(whole, material)
  claim every i in 0..part.size {
    if whole[i] == material and part[i] != material {
      amount(part, material) < amount(whole, material)
    }
  }

  if part.size > 0 {
    uses_no_more(part[..part.size - 1], whole[..part.size - 1], material)
  }
}

pub fn Worksite.set_damper(edit self, drops_at: Setting) {
  // It takes no square, no supplies and no time.
  claim identical(self, if old @ms_left > 0 { Worksite { ..old self, drops_at } } else { old self })

  if not @is_over() { @drops_at = drops_at }
}

pub fn Worksite.settle(edit self, is_clay_held: Bool) {
  _ = gravity.settle(edit @layout, is_clay_held: is_clay_held)
}

pub fn Worksite.spend(edit self, ms: Size) {
  claim @ms_left == max(0, old @ms_left - ms)

  @ms_left -= min(ms, @ms_left)
}
