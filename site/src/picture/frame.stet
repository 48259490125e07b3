// Where the grid and the floor lie in the picture.
import ../rules/grid { Spot }
import ../rules/plan

pub const width = 1280
pub const height = 720

pub const square = 22.0
pub const grid_left = 24.0
pub const grid_top = 440.0

// The floor is the grid's top row, so its front edge is at `grid_top`.
pub const floor_left: F64 = grid_left + F64(plan.floor_start) * square
pub const floor_span: F64 = F64(plan.floor_width) * square
pub const floor_right: F64 = floor_left + floor_span
pub const floor_middle: F64 = floor_left + floor_span / 2.0

// It's seen in perspective, and is narrower where it meets the back wall.
const back_inset = 40.0
pub const back_left: F64 = floor_left + back_inset
pub const back_right: F64 = floor_right - back_inset
pub const back_y: F64 = grid_top - 68.0

// These give the middle of a square.
pub fn x_of(spot: Spot) -> F64 { grid_left + (F64(grid.column_of(spot)) + 0.5) * square }
pub fn y_of(spot: Spot) -> F64 { grid_top + (F64(grid.row_of(spot)) + 0.5) * square }
pub fn floor_x(along: Int) -> F64 { x_of(plan.floor_start) + F64(along) * square }

// The square that a hand at this point works on. A hand that's on the floor or the pot, or a little
// above them, reaches the square underneath.
pub fn spot_at(x: F64, y: F64) -> Spot? {
  if y < grid_top - 3.0 * square { return none }
  column = ((x - grid_left) / square).floor().to_int_clamped(0, grid.columns - 1)
  highest_row = if plan.is_in_hearth(grid.at(column, 0)) { 2 } else { 1 }
  grid.at(column, ((y - grid_top) / square).floor().to_int_clamped(highest_row, grid.rows - 1))
}
