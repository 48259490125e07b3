// The air that the chimney pulls through the house, and the heat that it carries along.
//
// Air flows from high pressure at the hearth's mouth to low pressure at the chimney's top. So it
// hurries through narrow places, prefers short ways to long ones, and lies still in dead ends.
import ./flue
import ./grid { Spot }
import ./heat { Heats }
import ./plan

// The air that goes from one square to its neighbor, in squarefuls a minute.
pub data Current { to: Spot, amount: F64 }

pub type Draft {
  pub readonly is_vented: List<Bool>,
  // The currents that leave each square.
  pub readonly currents: List<List<Current>>,
  // Each square comes after all of those that blow into it.
  downstream: List<Spot>,
}
  // Air only moves between squares that share an edge, and that both have a way out.
  claim @is_vented.size == grid.size and @currents.size == grid.size
  claim every from: Spot {
    every current in @currents[from] {
      @is_vented[from] and @is_vented[current.to] and grid.share_edge(from, current.to)
    }
  }

const mouth_pressure = 70.0

pub fn Draft.new(is_vented: [Bool]) -> Draft {
  require is_vented.size == grid.size
  claim result.is_vented == is_vented

  ways = List.filled_by(grid.size, spot => {
    grid.neighbors(spot).filter(near => is_vented[spot] and is_vented[near])
  })

  pressure = if flue.draws(is_vented) { find_pressure(ways) } else { List.filled(grid.size, 0.0) }
  currents = List.filled_by(grid.size, spot => {
    lower = ways[spot].filter(to => pressure[to] < pressure[spot])
    lower.map(to => Current { to, amount: pressure[spot] - pressure[to] })
  })

  vented = grid.spots.filter(spot => is_vented[spot])
  Draft { is_vented, currents, downstream: vented.sorted_by(spot => -pressure[spot]) }
}

// Nudges each square toward the mean of its neighbors, again and again. Overshooting the mean makes
// that settle far sooner.
fn find_pressure(ways: [List<Spot>]) -> List<F64> {
  var pressure = List.filled(grid.size, 0.0)
  for spot in plan.mouth { pressure[spot] = mouth_pressure }
  inside = grid.spots.filter(spot => {
    not (ways[spot].is_empty() or plan.mouth.has(spot) or plan.chimney_top.has(spot))
  })

  for _ in 0..300 {
    for spot in inside {
      mean = ways[spot].sum(near => pressure[near]) / F64(ways[spot].size)
      pressure[spot] += 1.96 * (mean - pressure[spot])
    }
  }

  pressure
}

// All the air that comes in at the mouth.
pub fn Draft.intake(self) -> F64 { plan.mouth.sum(spot => @leaving(spot)) }

pub fn Draft.leaving(self, spot: Spot) -> F64 { @currents[spot].sum(current => current.amount) }

// Blows for a minute, at some part of its full strength. Returns the heat that goes up the chimney.
pub fn Draft.carry(self, edit heats: Heats, strength: F64) -> Size {
  claim heats.sum() + result == (old heats).sum()
  claim every spot: Spot { @is_vented[spot] or heats[spot] == (old heats)[spot] }

  for from in @downstream {
    // The heat is shared between the squareful of air that stays and all that passes through.
    per_squareful = F64(heats[from]) / (1.0 + strength * @leaving(from))
    for current in @currents[from] {
      carried = (per_squareful * strength * current.amount).to_int_clamped(0, heats[from])
      heats[from] -= carried
      heats[current.to] += carried
    }
  }

  var escaped: Size = 0
  for spot in plan.chimney_top {
    if @is_vented[spot] { escaped += replace(edit heats[spot], 0) }
  }

  escaped
}
