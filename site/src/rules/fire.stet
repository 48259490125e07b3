// How fuel catches and burns. A match lights needles, and needles light logs.
import ./grid { Spot }
import ./heat { Heats }
import ./plan { Layout, Material }

// A square of fuel holds some heat, and gives it up over some minutes in a full draft. Meanwhile
// its flame licks its neighbors, and they catch once they've had enough of that.
table Fuel | holds: Size            | minutes: Int | flame: Size | catches_at: Size {
  needles  | 120 * heat.per_degree  | 10           | 4           | 2
  log      | 1800 * heat.per_degree | 120          | 1           | 30
}

table fuel_in(material: Material) -> Fuel? {
  :needles => Fuel.needles
  :log     => Fuel.log
  else     => none
}

// One part in this many of a fire's heat goes to whatever is over it. The rest is in its smoke.
const flame_share = 5

// For each square, the heat that's still locked in its fuel, and how much flame it has had.
pub data Fire { unburnt: Heats, kindling: List<Size> }

// Every log and heap of needles has some fuel left, but no more than a new one. Nothing else has
// any.
pub spec fn Fire.fits(self, layout: Layout) -> Bool {
  @kindling.size == grid.size and every spot: Spot {
    (@unburnt[spot] > 0) == (layout[spot] is :needles | :log)
      and @unburnt[spot] <= heat_held_by(layout[spot])
  }
}

// Lays the fire, and puts a match to the needles that are in the hearth.
pub fn Fire.new(layout: Layout) -> Fire {
  claim result.fits(layout)

  Fire {
    unburnt: layout.map(heat_held_by),
    kindling: grid.spots.map(spot => {
      if takes_match(layout, spot) { Fuel.needles.catches_at } else { 0 }
    }),
  }
}

pub fn heat_held_by(material: Material) -> Size {
  claim (result > 0) == (material is :needles | :log)

  fuel_in(material)?.holds else 0
}

pub fn takes_match(layout: Layout, spot: Spot) -> Bool {
  layout[spot] == :needles and plan.is_in_hearth(spot)
}

pub fn Fire.is_alight(self, layout: Layout, spot: Spot) -> Bool {
  fuel_in(layout[spot]) is some(fuel) and @kindling[spot] >= fuel.catches_at
}

// Burns for a minute, on some part of a full draft. Fuel that's used up leaves an empty square.
pub fn Fire.burn(edit self, edit layout: Layout, edit heats: Heats, is_vented: [Bool], air: F64) {
  proved require @fits(layout)
  claim @fits(layout)
  claim heats.sum() - (old heats).sum() == (old @unburnt).sum() - @unburnt.sum()
  claim @unburnt.sum() <= (old @unburnt).sum()
  claim every spot: Spot { is_vented[spot] or @unburnt[spot] == (old @unburnt)[spot] }

  // Nothing but fuel is burnt away.
  claim every spot: Spot {
    layout[spot] == (old layout)[spot]
      or (layout[spot] == :air and (old layout)[spot] is :needles | :log)
  }

  burning = grid.spots.filter(spot => is_vented[spot] and @is_alight(layout, spot))
  for spot in burning {
    fuel = fuel_in(layout[spot]) else panic("only fuel can be alight")
    burnt = (air * F64(fuel.holds / fuel.minutes)).to_int_clamped(0, @unburnt[spot])
    @unburnt[spot] -= burnt
    heats[ceiling_over(layout, spot)] += burnt / flame_share
    heats[spot] += burnt - burnt / flame_share
    for near in grid.around(spot) {
      if @unburnt[near] > 0 { @kindling[near] += fuel.flame }
    }

    if @unburnt[spot] == 0 { layout[spot] = :air }
  }
}

pub fn ceiling_over(layout: Layout, spot: Spot) -> Spot {
  var highest = spot
  while layout[highest].is_open and grid.beside(highest, :above) is some(above) { highest = above }
  highest
}
