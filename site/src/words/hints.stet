// What went wrong in a night, and something that its builder could still have done about it.
import ../rules/fire
import ../rules/grid { Spot }
import ../rules/night { Night }
import ../rules/plan { Layout }
import ../rules/worksite { amount }
import ./advice

pub table Fault | words: Str {
  blocked_flue  | "The flue was blocked."
  unlit         | "Nothing caught."
  unburnt_wood  | "Much of the wood never burned."
  raw_rice      | "The rice stayed raw."
  too_hot       | "The floor ran too hot."
  cold_dawn     | "The floor was cold at dawn."
  burnt_rice    | "The rice burned."
  slow_start    | "She lay awake until the heat arrived."
}

// What a hint can't be followed without. One that only moves things, or digs, needs nothing.
pub type Need = spare_logs | spare_stone | spare_clay | gap

pub table Hint   | needs: List<Need>                 | words: Str {
  leave_path     | []                                | "Leave a path from the hearth’s mouth to the chimney."
  place_needles  | []                                | "The match only lights pine needles in the hearth."
  heap_logs      | []                                | "Logs must touch the needles, or each other."
  uncover_pot    | []                                | "Dig out what’s between the logs and the pot."
  stoke_pot      | [:spare_logs]                     | "Burn more logs right under the pot."
  move_to_pot    | []                                | "Move the fire right under the pot."
  thicken        | [:spare_stone]                    | "Try thicker stone where it’s darkest, or fewer logs."
  move_to_scorch | []                                | "Move some stone to where it’s darkest, or try fewer logs."
  stoke_and_pack | [:spare_logs, :spare_stone, :gap] | "Burn more wood, and pack stone right up to the floor."
  stoke          | [:spare_logs]                     | "Burn more wood."
  pack           | [:spare_stone, :gap]              | "Pack stone right up to the floor."
  raise_stone    | [:gap]                            | "Move the stone right up to the floor."
  narrow_flue    | [:spare_clay]                     | "Narrow a wide part of the flue with more clay, to slow the fire."
  move_clay      | []                                | "Move some clay to narrow a wide part of the flue, and slow the fire."
  move_from_pot  | []                                | "Spread the logs out from under the pot."
  thin_patch     | []                                | "One thin patch of floor would reach her sooner."
}

// If several things went wrong, this is the first that needs mending.
pub fn fault_of(tonight: Night) -> Fault {
  house = tonight.house
  unburnt = house.fire.unburnt.sum()
  if house.is_choked() { return :blocked_flue }
  if unburnt == house.laid { return :unlit }
  if 3 * unburnt > house.laid { return :unburnt_wood }
  if tonight.rice() == :raw { return :raw_rice }
  if tonight.minutes_spent(:scorched) + tonight.minutes_spent(:sweltering) > 30 { return :too_hot }
  if tonight.mood() is :chilly | :freezing { return :cold_dawn }
  if tonight.rice() == :burnt { :burnt_rice } else { :slow_start }
}

pub fn hint_for(fault: Fault, tonight: Night) -> Hint {
  // Nobody is asked for more of what they used up, or to close a gap that they didn't leave.
  claim every need in result.needs { was_left(need, tonight) }

  (built, given) = (tonight.built, tonight.evening.supplies())
  has_logs = amount(built, :log) < given.logs
  has_stone = amount(built, :stone) < given.stone
  has_clay = amount(built, :clay) < given.clay
  has_gap = advice.gaps_under_floor(built) > 0
  match fault {
    :blocked_flue => :leave_path
    :unlit => :place_needles
    :unburnt_wood => :heap_logs
    :raw_rice if is_pot_screened(built) => :uncover_pot
    :raw_rice => if has_logs { :stoke_pot } else { :move_to_pot }
    :too_hot => if has_stone { :thicken } else { :move_to_scorch }
    :cold_dawn if has_logs => if has_gap and has_stone { :stoke_and_pack } else { :stoke }
    :cold_dawn if has_gap => if has_stone { :pack } else { :raise_stone }
    :cold_dawn => if has_clay { :narrow_flue } else { :move_clay }
    :burnt_rice => :move_from_pot
    :slow_start => :thin_patch
  }
}

spec fn was_left(need: Need, tonight: Night) -> Bool {
  (built, given) = (tonight.built, tonight.evening.supplies())
  match need {
    :spare_logs => built.count(material => material == :log) < given.logs
    :spare_stone => built.count(material => material == :stone) < given.stone
    :spare_clay => built.count(material => material == :clay) < given.clay
    :gap => any spot in grid.at(13, 1)..=grid.at(48, 1) { built[spot] == :air }
  }
}

// Some log's flame would have reached the pot, but for what was built over it.
fn is_pot_screened(built: Layout) -> Bool {
  grid.spots.any(spot => {
    built[spot] == :log and is_under_pot(plan.shell, spot) and not is_under_pot(built, spot)
  })
}

fn is_under_pot(layout: Layout, spot: Spot) -> Bool {
  layout[fire.ceiling_over(layout, spot)] == :pot
}
