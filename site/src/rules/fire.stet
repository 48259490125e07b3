// How fuel catches and burns. A match lights needles, and needles light logs.
import ./grid { Spot }
import ./heat { Heats }
import ./plan { Layout, Material }

// A square of fuel holds some heat, and gives it up over some minutes in a full draft. Meanwhile
// its flame licks its neighbors, and they catch once they've had enough of that.
table Fuel | holds: Size            | minutes: Int | flame: Size | catches_at: Size {
  needles  | 120 * heat.per_degree  | 10           | 4           | 2
  log      | 1800 * heat.per_degree | 120          | 1           | 30
}

table fuel_in(material: Material) -> Fuel? {
  :needles => Fuel.needles
  :log     => Fuel.log
  else     => none
}

// One part in this many of a fire's heat goes to whatever is over it. The rest is in its smoke.
const flame_share = 5

// On the weakest draft, fuel lasts no more than this many times as long. No flue that was tried
// comes near that, but it shows that a fire does burn, without relying on the draft's floating
// point.
const most_slowing = 10

// For each square, the heat that's still locked in its fuel, and how much flame it has had.
pub data Fire { unburnt: Heats, kindling: List<Size> }

// Every log and heap of needles has some fuel left, but no more than a new one. Nothing else has
// any.
pub spec fn Fire.fits(self, layout: Layout) -> Bool {
  @kindling.size == grid.size and every spot: Spot {
    (@unburnt[spot] > 0) == (layout[spot] is :needles | :log)
      and @unburnt[spot] <= heat_held_by(layout[spot])
  }
}

// Lays the fire, and puts a match to the needles that are in the hearth.
pub fn Fire.new(layout: Layout) -> Fire {
  claim result.fits(layout)
  claim every spot: Spot {
    result.is_alight(layout, spot) == (layout[spot] == :needles and grid.column_of(spot) < 10)
  }

  Fire {
    unburnt: layout.map(heat_held_by),
    kindling: List.filled_by(grid.size, spot => {
      if takes_match(layout, spot) { Fuel.needles.catches_at } else { 0 }
    }),
  }
}

pub fn heat_held_by(material: Material) -> Size {
  claim (result > 0) == (material is :needles | :log)

  fuel_in(material)?.holds else 0
}

pub fn takes_match(layout: Layout, spot: Spot) -> Bool {
  layout[spot] == :needles and plan.is_in_hearth(spot)
}

pub fn Fire.is_alight(self, layout: Layout, spot: Spot) -> Bool {
  fuel_in(layout[spot]) is some(fuel) and @kindling[spot] >= fuel.catches_at
}

// Burns for a minute, on some part of a full draft. Fuel that's used up leaves an empty square.
pub fn Fire.burn(edit self, edit layout: Layout, edit heats: Heats, is_vented: [Bool], air: F64) {
  proved require @fits(layout)
  claim @fits(layout)
  claim heats.sum() - (old heats).sum() == (old @unburnt).sum() - @unburnt.sum()
  claim @unburnt.sum() <= (old @unburnt).sum()
  claim every spot: Spot { is_vented[spot] or @unburnt[spot] == (old @unburnt)[spot] }

  // Whatever is alight and has a way out burns, at a tenth of its usual pace or more. Nothing else
  // does.
  claim every spot: Spot {
    had = (old @unburnt)[spot]
    if is_vented[spot] and (old self).is_alight(old layout, spot) {
      @unburnt[spot] <= max(0, had - slowest_pace((old layout)[spot]))
    } else {
      @unburnt[spot] == had
    }
  }

  // Flame licks all the fuel that it touches, and no other. What has caught stays alight.
  claim every near: Spot { @kindling[near] >= (old @kindling)[near] }
  claim every near: Spot {
    if @unburnt[near] > 0 {
      (@kindling[near] > (old @kindling)[near]) == any spot: Spot {
        grid.touch(spot, near) and @unburnt[spot] < (old @unburnt)[spot]
      }
    }
  }

  // Nothing but fuel is burnt away.
  claim every spot: Spot {
    layout[spot] == (old layout)[spot]
      or (layout[spot] == :air and (old layout)[spot] is :needles | :log)
  }

  is_burning = List.filled_by(grid.size, spot => is_vented[spot] and @is_alight(layout, spot))
  for spot in 0..grid.size {
    if not is_burning[spot] { continue }
    fuel = fuel_in(layout[spot]) else panic("only fuel can be alight")
    usual = fuel.holds / fuel.minutes
    burnt = min((air * F64(usual)).to_int_clamped(low: usual / most_slowing), @unburnt[spot])
    @unburnt[spot] -= burnt
    heats[ceiling_over(layout, spot)] += burnt / flame_share
    heats[spot] += burnt - burnt / flame_share
    @lick(spot, fuel)
    if @unburnt[spot] == 0 { layout[spot] = :air }
  }

  prove every spot: Spot { is_burning[spot] == (@unburnt[spot] < (old @unburnt)[spot]) }
}

fn Fire.lick(edit self, spot: Spot, fuel: Fuel) {
  proved require @kindling.size == grid.size
  claim @kindling.size == grid.size and @unburnt == old @unburnt
  claim every near: Spot {
    gained = @kindling[near] - (old @kindling)[near]
    if grid.touch(spot, near) and @unburnt[near] > 0 { gained > 0 } else { gained == 0 }
  }

  for near in grid.around(spot) {
    if @unburnt[near] > 0 { @kindling[near] += fuel.flame }
  }
}

spec fn slowest_pace(material: Material) -> Int {
  heat_held_by(material) / (if material == :log { 1200 } else { 100 })
}

pub fn ceiling_over(layout: Layout, spot: Spot) -> Spot {
  var highest = spot
  while layout[highest].is_open and grid.beside(highest, :above) is some(above) { highest = above }
  highest
}
