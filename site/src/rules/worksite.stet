// One grandchild's hurried minute of building.
import ./damper { Setting }
import ./gravity
import ./grid { Spot }
import ./plan { Layout, Material }
import ./rebuilding { rebuilt }

pub const minute_ms = 60_000

pub table Tool | leaves: Material {
  clay         | :clay
  stone        | :stone
  logs         | :log
  needles      | :needles
  dig          | :air
}

// How many squares of each material a grandchild is given.
pub data Supplies { clay: Size, stone: Size, needles: Size, logs: Size }

// Whether there's enough on every pile to build the whole of this layout.
pub fn Supplies.cover(self, original: Layout) -> Bool {
  amount(original, :clay) <= @clay
    and amount(original, :stone) <= @stone
    and amount(original, :needles) <= @needles
    and amount(original, :log) <= @logs
}

pub type Worksite {
  pub readonly supplies: Supplies,
  pub readonly layout: Layout,
  pub readonly ms_left: Size,
  pub readonly drops_at: Setting = damper.left_open,
}
  // Nobody builds or burns more than they were given.
  claim amount(@layout, :clay) <= @supplies.clay and amount(@layout, :stone) <= @supplies.stone
  claim amount(@layout, :needles) <= @supplies.needles and amount(@layout, :log) <= @supplies.logs
  // Nobody knocks a hole in grandmother's house.
  claim every spot in 0..grid.size {
    if plan.shell[spot].is_fixed { @layout[spot] == plan.shell[spot] }
  }
  // Nor does anyone add to it.
  claim every spot in 0..grid.size { @layout[spot].is_fixed == plan.shell[spot].is_fixed }
  // Nobody is given more time, or more supplies, along the way.
  claim every method { @ms_left <= old @ms_left and @supplies == old @supplies }
  // The damper stays as it was set.
  claim every method except [set_damper] { @drops_at == old @drops_at }

pub fn amount(layout: [Material], material: Material) -> Int {
  layout.count(other => other == material)
}

pub fn Worksite.new(supplies: Supplies) -> Worksite {
  Worksite { supplies, layout: plan.shell, ms_left: minute_ms }
}

// Returns none for digging, which never runs out.
pub fn Worksite.left_of(self, tool: Tool) -> Int? {
  given = match tool {
    :clay => @supplies.clay
    :stone => @supplies.stone
    :needles => @supplies.needles
    :logs => @supplies.logs
    :dig => return none
  }

  given - amount(@layout, tool.leaves)
}

pub fn Worksite.is_over(self) -> Bool { @ms_left == 0 }
pub fn Worksite.is_empty(self) -> Bool { @layout == plan.shell }

// A material only goes into an empty square, and whatever is dug out goes back on its pile.
pub fn Worksite.use_tool(edit self, tool: Tool, spot: Spot) {
  claim if old @ms_left == 0 { identical(self, old self) }
  claim every other in 0..grid.size { other == spot or @layout[other] == (old @layout)[other] }
  claim @ms_left == old @ms_left

  // Nobody is refused what they still have, while there's time and room for it.
  spec was = (old @layout)[spot]
  spec can_work = if (old self).left_of(tool) is some(left) {
    left > 0 and was == :air
  } else {
    not was.is_fixed
  }

  claim @layout[spot] == if old @ms_left > 0 and can_work { tool.leaves } else { was }

  if @is_over() or @layout[spot].is_fixed { return }
  if @left_of(tool) is some(left) and (left == 0 or @layout[spot] != :air) { return }
  @layout[spot] = tool.leaves
}

pub fn Worksite.lay_house(edit self, original: Layout) {
  // Nobody loses their own work to it, and it changes neither the time nor the damper.
  claim if old @ms_left > 0 and old @layout == plan.shell {
    identical(self, Worksite { ..old self, layout: rebuilt(original, @supplies).layout })
  } else {
    identical(self, old self)
  }

  if @is_empty() and not @is_over() { @layout = rebuilt(original, @supplies).layout }
}

pub fn Worksite.set_damper(edit self, drops_at: Setting) {
  // It takes no square, no supplies and no time.
  claim identical(self, if old @ms_left > 0 { Worksite { ..old self, drops_at } } else { old self })

  if not @is_over() { @drops_at = drops_at }
}

pub fn Worksite.settle(edit self, is_clay_held: Bool) {
  _ = gravity.settle(edit @layout, is_clay_held: is_clay_held)
}

pub fn Worksite.spend(edit self, ms: Size) {
  claim @ms_left == max(0, old @ms_left - ms)

  @ms_left -= min(ms, @ms_left)
}
