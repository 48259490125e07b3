// The two halves of the morning's lesson. The fault is what went wrong in a night, and the hint is
// something that its builder could still have done about it.
import ../rules/damper { Setting }
import ../rules/fire
import ../rules/flue
import ../rules/grid { Spot }
import ../rules/night { Night }
import ../rules/plan { Layout }
import ../rules/worksite { amount }

pub table Fault | words: Str {
  blocked_flue  | "The flue was blocked."
  early_damper  | "The damper dropped too soon."
  unlit         | "Nothing caught."
  unburnt_wood  | "Much of the wood never burned."
  raw_rice      | "The rice stayed raw."
  too_hot       | "The floor ran too hot."
  cold_dawn     | "The floor was cold at dawn."
  burnt_rice    | "The rice burned."
  slow_start    | "She lay awake until the heat arrived."
}

// What a hint can't be followed without. One that only moves things, or digs, needs nothing.
pub type Need = spare_logs | spare_stone | spare_clay | gap

pub table Hint   | needs: List<Need>                 | words: Str {
  leave_path     | []                                | "Leave a path from the hearth’s mouth to the chimney."
  prop_up        | []                                | "Something fell into it, so rest loose stone on clay, away from the fuel."
  drop_later     | []                                | "Set it later, or not at all."
  free_needles   | []                                | "Dig the pine needles free, so that air can reach them."
  place_needles  | []                                | "The match only lights pine needles in the hearth."
  heap_logs      | []                                | "Heap the logs close to the needles, where air can reach them."
  uncover_pot    | []                                | "Dig out what’s between the logs and the pot."
  stoke_pot      | [:spare_logs]                     | "Burn more logs right under the pot."
  move_to_pot    | []                                | "Move the fire right under the pot."
  thicken        | [:spare_stone]                    | "Try thicker stone where it’s darkest, or fewer logs."
  move_to_scorch | []                                | "Move some stone to where it’s darkest, or try fewer logs."
  stoke_and_pack | [:spare_logs, :spare_stone, :gap] | "Burn more wood, and pack stone right up to the floor."
  stoke          | [:spare_logs]                     | "Burn more wood."
  pack           | [:spare_stone, :gap]              | "Pack stone right up to the floor."
  raise_stone    | [:gap]                            | "Move the stone right up to the floor."
  drop_damper    | []                                | "Drop the damper as the fire dies down."
  narrow_flue    | [:spare_clay]                     | "Narrow a wide part of the flue with more clay, to slow the fire."
  move_clay      | []                                | "Move some clay to narrow a wide part of the flue, and slow the fire."
  move_from_pot  | []                                | "Spread the logs out from under the pot."
  fewer_logs     | []                                | "Try fewer logs in the hearth."
  thin_patch     | []                                | "One thinner patch of floor would reach her sooner."
  move_to_her    | []                                | "Move some of the fire nearer to her."
}

// If several things went wrong, this is the first that needs mending.
pub fn fault_of(tonight: Night) -> Fault {
  // The flue is blamed exactly when it's blocked at dawn, and either nothing burned or more than a
  // tenth of the fuel is unburnt.
  spec dawn = tonight.house
  spec is_blocked = every inlet in plan.mouth { not flue.reaches_chimney(dawn.layout, inlet) }
  spec burned = dawn.laid - dawn.fire.unburnt.sum()
  claim (result == :blocked_flue) == (is_blocked and (burned == 0 or 10 * burned < 9 * dawn.laid))

  // Only that outranks smoke, and without smoke the damper is never blamed.
  claim (result == :early_damper) == (tonight.has_smoked and not is_blocked)

  house = tonight.house
  wood = amount(tonight.built, :log) * fire.heat_held_by(:log)
  logs_left = grid.spots.filter(spot => house.layout[spot] == :log)
  is_unlit = house.has_burned_nothing()

  // The last minute's draft won't do, since something may have fallen after it.
  if flue.is_blocked(house.layout) and (is_unlit or house.has_fuel_to_lose()) {
    return :blocked_flue
  }

  if tonight.has_smoked { return :early_damper }
  if is_unlit { return :unlit }
  if 3 * logs_left.sum(spot => house.fire.unburnt[spot]) > wood { return :unburnt_wood }
  if tonight.rice() == :raw { return :raw_rice }
  if tonight.minutes_spent(:scorched) + tonight.minutes_spent(:sweltering) > 30 { return :too_hot }
  if tonight.mood() is :chilly | :freezing { return :cold_dawn }
  if tonight.rice() == :burnt { :burnt_rice } else { :slow_start }
}

pub fn hint_for(fault: Fault, tonight: Night) -> Hint {
  // Nobody is asked for more of what they used up, or to close a gap that they didn't leave.
  claim every need in result.needs { was_left(need, tonight) }

  // Nobody is told to undo a blockage that wasn't to blame.
  claim (result is :leave_path | :prop_up) == (fault == :blocked_flue)
  claim (result == :drop_later) == (fault == :early_damper)

  // The damper takes the place of narrowing the flue, exactly if an earlier setting would have
  // found the fire down to a tenth. Narrowing is for a cold dawn with no logs to spare and no gap.
  spec has_earlier = any earlier: Setting { was_down_by(tonight, earlier) }
  spec is_flue_next =
    fault == :cold_dawn and not was_left(:spare_logs, tonight) and not was_left(:gap, tonight)
  claim (result == :drop_damper) == (is_flue_next and has_earlier)
  claim (result is :narrow_flue | :move_clay) == (is_flue_next and not has_earlier)

  (built, given) = (tonight.built, tonight.evening.supplies())
  has_logs = amount(built, :log) < given.logs
  has_stone = amount(built, :stone) < given.stone
  has_clay = amount(built, :clay) < given.clay
  has_gap = plan.gaps_under_floor(built) > 0
  logs_below_pot = grid.spots.filter(spot => built[spot] == :log and faces_pot(plan.shell, spot))
  match fault {
    :blocked_flue => if flue.is_blocked(built) { :leave_path } else { :prop_up }
    :early_damper => :drop_later
    :unlit if grid.spots.any(spot => fire.takes_match(built, spot)) => :free_needles
    :unlit => :place_needles
    :unburnt_wood => :heap_logs
    :raw_rice if logs_below_pot.any(spot => not faces_pot(built, spot)) => :uncover_pot
    :raw_rice => if has_logs { :stoke_pot } else { :move_to_pot }
    :too_hot => if has_stone { :thicken } else { :move_to_scorch }
    :cold_dawn if has_logs => if has_gap and has_stone { :stoke_and_pack } else { :stoke }
    :cold_dawn if has_gap => if has_stone { :pack } else { :raise_stone }
    :cold_dawn if could_drop_sooner(tonight) => :drop_damper
    :cold_dawn => if has_clay { :narrow_flue } else { :move_clay }
    :burnt_rice => if logs_below_pot.is_empty() { :fewer_logs } else { :move_from_pot }
    :slow_start => if has_gap { :move_to_her } else { :thin_patch }
  }
}

// Until the damper drops, the fire is the same at any setting, so this night can answer for others.
fn could_drop_sooner(tonight: Night) -> Bool {
  claim result == any earlier: Setting { was_down_by(tonight, earlier) }

  previous = Setting.of(tonight.drops_at - damper.notch) else return false
  is_down = tonight.died_down_at is some(minute) and minute <= previous
  prove is_down == was_down_by(tonight, previous)
  is_down
}

spec fn was_down_by(tonight: Night, earlier: Int) -> Bool {
  earlier < tonight.drops_at and tonight.died_down_at is some(minute) and minute <= earlier
}

spec fn was_left(need: Need, tonight: Night) -> Bool {
  (built, given) = (tonight.built, tonight.evening.supplies())
  match need {
    :spare_logs => built.count(material => material == :log) < given.logs
    :spare_stone => built.count(material => material == :stone) < given.stone
    :spare_clay => built.count(material => material == :clay) < given.clay
    :gap => any spot in grid.at(13, 1)..=grid.at(48, 1) { built[spot] == :air }
  }
}

// Nothing solid lies between this square and the pot above it.
fn faces_pot(layout: Layout, spot: Spot) -> Bool { layout[fire.ceiling_over(layout, spot)] == :pot }
