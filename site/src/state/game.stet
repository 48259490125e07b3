// The contest that's being played. Its own rules decide which of these requests take effect.
import router
import ../rules/contest { Contest }
import ../rules/damper { Setting }
import ../rules/evening { Evening }
import ../rules/grid { Spot }
import ../rules/worksite { Tool }

pub var current = Contest(:first_frost)

// Nothing is saved, so leaving would lose every turn.
task warn_before_leaving {
  run while @current.stage is not :calling or not @current.turns.is_empty()

  await router.ask_before_leaving("Leave, and lose this contest?")
}

pub fn start_turn(name: Str) { @current.start_turn(name) }
pub fn use_tool(tool: Tool, spot: Spot) { @current.use_tool(tool, spot) }
pub fn lay_last_house() { @current.lay_last_house() }
pub fn set_damper(drops_at: Setting) { @current.set_damper(drops_at) }
pub fn settle(is_clay_held: Bool) { @current.settle(is_clay_held) }
pub fn spend(ms: Size) { @current.spend(ms) }
pub fn light() { @current.light() }
pub fn pass_minute() { @current.pass_minute() }
pub fn call_next() { @current.call_next() }
pub fn judge() { @current.judge() }
pub fn begin(chosen: Evening) { @current = @current.new_night(chosen) }
