// What a house can be made of, and the shell that every grandchild starts from.
import ./grid { Spot }

// Smoke passes through whatever is open, and it finds its way between logs and needles.
// What's fixed belongs to the house, and can't be added, moved or dug out.
pub table Material | is_open: Bool | is_fixed: Bool {
  air              | true          | false
  needles          | true          | false
  log              | true          | false
  stone            | false         | false
  clay             | false         | false
  wall             | false         | true
  floor            | false         | true
  pot              | false         | true
}

pub type Layout = List<Material> where it.size == grid.size

// From the left: the hearth's mouth, the hearth under the rice pot, the throat, the hollow under
// grandmother's floor, and the chimney.
const blueprint = """
  ###UUUUU#####====================================###..##
  ###UUUUU#####....................................###..##
  #.........###....................................###..##
  #.........###....................................###..##
  #.........###....................................###..##
  ..........###....................................###..##
  ..........###.........................................##
  ......................................................##
  #.....................................................##
  #................................................#######
  #.........###....................................#######
  ########################################################
  """

table material_for(mark: u8) -> Material {
  '#'  => :wall
  '='  => :floor
  'U'  => :pot
  else => :air
}

pub const shell: Layout = blueprint.replace("\n", "").bytes.map(material_for)

// The floor is one row of squares, which starts at this spot.
pub const floor_start = 13
pub const floor_width = 36

pub const pot_center: Spot = grid.at(5, 1)

// Fresh air comes in here.
pub const mouth: List<Spot> = [grid.at(0, 5), grid.at(0, 6), grid.at(0, 7)]

pub const chimney_top: List<Spot> = [grid.at(52, 0), grid.at(53, 0)]

pub fn is_in_hearth(spot: Spot) -> Bool { grid.column_of(spot) < 10 }

// How many of the squares right under the floor are empty.
pub fn gaps_under_floor(layout: Layout) -> Int {
  first = floor_start + grid.columns
  layout[first..first + floor_width].count(material => material == :air)
}
