// Advice tells a builder what to do next, while they build. It leads to a fair floor, and leaves
// the best one to be found.
import ../rules/fire
import ../rules/flue
import ../rules/grid { Spot }
import ../rules/plan { Layout }
import ../rules/worksite { Worksite, amount }

pub table Advice | words: Str {
  unblock        | "The flue is blocked! Dig a way from the hearth’s mouth to the chimney."
  shelf          | "Drag clay from wall to wall, to make a shelf."
  stone          | "Take stone, and pile it on the shelf, right up to the floor."
  logs           | "Pour logs into the hearth, under the rice pot."
  needles        | "Sprinkle pine needles on the logs, for the match."
  move_needles   | "Dig up some pine needles, and put them on logs in the hearth."
  uncover        | "Dig the needles and logs free, so that air can reach them."
  ready          | "Light the fire when you dare."
}

// How many layers of stone the shelf should leave room for.
pub fn layers_for(site: Worksite) -> Int { min(4, site.supplies.stone / plan.floor_width) }

pub fn for_site(site: Worksite) -> Advice {
  layout = site.layout
  is_vented = flue.vented_unless_blocked(layout) else return :unblock

  // Someone who has gone on to the fire is taken to be happy with their floor.
  if amount(layout, :log) > 0 {
    pairs = needles_by_logs(layout)
    if pairs.any(((needles, log)) => is_vented[needles] and is_vented[log]) { return :ready }
    if not pairs.is_empty() { return :uncover }
    return if site.left_of(:needles) == 0 { :move_needles } else { :needles }
  }

  if site.left_of(:stone) == 0 or plan.gaps_under_floor(layout) <= 4 { return :logs }
  if amount(layout, :clay) < 30 { :shelf } else { :stone }
}

// Each heap of needles that takes the match, paired with each log that it touches.
fn needles_by_logs(layout: Layout) -> List<(Spot, Spot)> {
  grid.spots.filter(spot => fire.takes_match(layout, spot)).flat_map(needles => {
    grid.around(needles).filter(near => layout[near] == :log).map(log => (needles, log))
  })
}
