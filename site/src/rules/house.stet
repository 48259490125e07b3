// A house with its fire lit, from one minute to the next.
import ./draft { Draft }
import ./fire { Fire }
import ./flue
import ./gravity
import ./grid { Spot }
import ./heat { Heats, Resistance }
import ./plan { Layout }

// A fire burns at its usual pace on this much air.
const full_intake = 5.0

// The chimney pulls only this hard once the fire is out.
const idle_pull = 0.06

pub type House {
  pub readonly layout: Layout,
  pub readonly heats: Heats,
  pub readonly fire: Fire,
  // The way that the air takes while the damper is up. It knows nothing of the damper.
  pub readonly draft: Draft,
  // Whether the damper has dropped.
  pub readonly is_shut: Bool = false,
  // The heat that was in the fuel when it was laid.
  pub readonly laid: Int,
  // The heat that has gone up the chimney, into the room and into the rice.
  pub readonly wasted: Size,
  pub readonly to_room: Size,
  pub readonly to_rice: Size,
}
  // Heat comes only from fuel, and every unit of it is somewhere.
  claim @laid == @fire.unburnt.sum() + @heats.sum() + @wasted + @to_room + @to_rice
  // Unburnt fuel is in logs and needles, and nowhere else.
  claim @fire.fits(@layout)

pub fn House.new(layout: Layout) -> House {
  claim result.laid == layout.sum(material => fire.heat_held_by(material))
  claim result.heats.sum() == 0 and result.layout == layout and not result.is_shut
  claim every spot: Spot {
    result.fire.is_alight(layout, spot) == fire.takes_match(layout, spot)
  }

  lit = Fire(layout)
  House {
    layout,
    heats: heat.cold,
    laid: lit.unburnt.sum(),
    fire: lit,
    draft: Draft(flue.find_vented(layout)),
    wasted: 0,
    to_room: 0,
    to_rice: 0,
  }
}

pub fn House.drop_damper(edit self) {
  claim identical(self, House { ..old self, is_shut: true })

  @is_shut = true
}

pub fn House.pass_minute(edit self, snugness: Resistance) {
  claim @laid == old @laid and @fuel_left() <= old @fuel_left() and @is_shut == old @is_shut

  // Once the damper has dropped, no fuel burns and no heat goes up the chimney.
  claim if @is_shut { @fuel_left() == old @fuel_left() and @wasted == old @wasted }

  // The house never gains more heat than its fuel has just given up.
  claim @heats.sum() - (old @heats).sum() <= old @fuel_left() - @fuel_left()

  // A blocked flue chokes the fire.
  claim if @fuel_left() < old @fuel_left() {
    any spot in plan.mouth { flue.reaches_chimney(old @layout, spot) }
  }

  // With an open flue and the damper up, a lit fire does burn. Nothing else uses up fuel.
  claim if not @is_shut {
    (@fuel_left() < old @fuel_left()) == any spot: Spot { (old self).can_burn(spot) }
  }

  // The minute's draft follows the flue as it then was, however that has changed.
  claim every spot: Spot {
    @draft.is_vented[spot] == flue.reaches_chimney(old @layout, spot)
  }

  // The house itself neither burns nor falls.
  claim every spot: Spot {
    if (old @layout)[spot].is_fixed { @layout[spot] == (old @layout)[spot] }
  }

  // Each minute, the fire burns, the draft blows, heat soaks in the weather that's given, and
  // things fall, once each. The damper stops just the first two.
  spec times = if old @is_shut { 0 } else { 1 }
  claim House.burn.calls.size == times and Draft.carry.calls.size == times
  claim House.soak.calls.size == 1 and House.let_fall.calls.size == 1
  claim before House.soak(_, weather) { weather == snugness }
  claim never uses heat.conduct except [House.soak]

  // Stone that was piled on the fuel falls as it burns, so the flue can change during the night.
  is_vented = flue.find_vented(@layout)
  if is_vented != @draft.is_vented { @draft = Draft(is_vented) }

  if not @is_shut {
    pull = @pull()
    @burn(is_vented)
    @wasted += @draft.carry(edit @heats, pull)
  }

  @soak(snugness)
  @let_fall()
}

fn House.burn(edit self, is_vented: [Bool]) {
  proved require is_vented.size == grid.size
  proved require every spot: Spot { is_vented[spot] == flue.reaches_chimney(@layout, spot) }
  claim every spot: Spot {
    (@fire.unburnt[spot] < (old @fire).unburnt[spot]) == (old self).can_burn(spot)
  }

  claim (@fuel_left() < old @fuel_left()) == any spot: Spot { (old self).can_burn(spot) }

  if flue.draws(is_vented) {
    @fire.burn(edit @layout, edit @heats, is_vented, (@draft.intake() / full_intake).sqrt())
  }
}

// The fuel is alight, its smoke can get out, and so can the air that comes in at the mouth.
pub spec fn House.can_burn(self, spot: Spot) -> Bool {
  @fire.is_alight(@layout, spot)
    and flue.reaches_chimney(@layout, spot)
    and any inlet in plan.mouth { flue.reaches_chimney(@layout, inlet) }
}

// Whether anything would burn in the coming minute, if the damper were up.
pub fn House.would_burn(self) -> Bool {
  claim result == any spot: Spot { @can_burn(spot) }

  // The last minute's draft won't do, since something may have fallen after it.
  is_vented = flue.vented_unless_blocked(@layout) else return false
  for spot in 0..grid.size {
    if is_vented[spot] and @fire.is_alight(@layout, spot) { return true }
  }

  false
}

fn House.soak(edit self, snugness: Resistance) {
  // This is the step that thick_stone.stet reasons about.
  claim @heats == heat.soaked(old @heats, @layout, snugness)

  heat.conduct(edit @heats, @layout)
  given = heat.give_off(edit @heats, @layout, snugness)
  @to_room += given.by_floor
  @to_rice += given.by_pot
}

fn House.let_fall(edit self) {
  claim @heats.sum() == (old @heats).sum() and @fuel_left() == old @fuel_left()

  // Whatever falls takes its heat, its fuel and its flame with it.
  claim every spot: Spot {
    any from: Spot {
      @layout[spot] == (old @layout)[from]
        and @heats[spot] == (old @heats)[from]
        and @fire.unburnt[spot] == (old @fire).unburnt[from]
        and @fire.kindling[spot] == (old @fire).kindling[from]
    }
  }

  falls = gravity.settle(edit @layout)
  gravity.bring_along(edit @heats, falls)
  gravity.bring_along(edit @fire.unburnt, falls)
  gravity.bring_along(edit @fire.kindling, falls)
}

// The claims go by this, and the code by `unburnt_heat`, so that one slip can't change both.
spec fn House.fuel_left(self) -> Int { @fire.unburnt.sum() }

// The heat that's still locked in the logs and needles.
pub fn House.unburnt_heat(self) -> Int { @fire.unburnt.sum() }

// This is true of a house with no fuel too.
pub fn House.has_burned_nothing(self) -> Bool { @unburnt_heat() == @laid }

// With a tenth of the fuel or less still unburnt, choking the fire does little harm.
pub fn House.has_fuel_to_lose(self) -> Bool { 10 * @unburnt_heat() > @laid }

// Whether the flue was blocked as the last minute's draft blew. The damper has no part in that.
// Things fall after the draft, so `flue.is_blocked(house.layout)` can be a minute ahead of this, as
// it is at dawn in `samples.long_fuse`. The flames, the smoke and her remarks go by this one.
pub fn House.was_choked_last_minute(self) -> Bool { not flue.draws(@draft.is_vented) }

pub fn House.is_burning_at(self, spot: Spot) -> Bool {
  @fire.is_alight(@layout, spot)
    and @draft.is_vented[spot]
    and not @was_choked_last_minute()
    and not @is_shut
}

pub fn House.flames(self) -> Int { grid.spots.count(spot => @is_burning_at(spot)) }

// How hard the chimney pulls, as a part of its full strength.
pub fn House.pull(self) -> F64 {
  if @flames() > 0 { 1.0 } else { idle_pull }
}

pub fn House.degrees_at(self, spot: Spot) -> Int {
  claim if not @layout[spot].is_open { result == @heats[spot] / heat.per_degree }

  heat.degrees(@layout[spot], @heats[spot])
}

// The degrees along the floor, from the kitchen's end to the chimney's.
pub fn House.floor(self) -> List<Size> {
  claim result.size == plan.floor_width
  claim every along, degrees in result { degrees == @degrees_at(plan.floor_start + along) }

  List.filled_by(plan.floor_width, along => @degrees_at(plan.floor_start + along))
}
