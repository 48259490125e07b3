// The builder's hand, which a pointer or the keyboard moves.
import ../rules/damper { Setting }
import ../rules/grid { Side, Spot }
import ../rules/shelf
import ../rules/worksite { Tool }
import ./game

// Loose things fall one square in each beat.
const beat_ms = 40

// Fuel is poured more slowly than it falls, so that it can be counted out.
const beats_per_handful = 3

// The keyboard's hand first appears where a shelf would begin.
const keyboard_start: Spot = grid.at(13, 5)

pub var tool = Tool.clay
pub var spot: Spot? = none
pub var is_pressed = false

// The minute doesn't start until the builder's first touch.
pub var has_started = false

var ms_since_beat = 0
var beats_pressed = 0

pub fn reset() {
  @tool = :clay
  @spot = none
  @is_pressed = false
  @has_started = false
}

pub fn pick(chosen: Tool) { @tool = chosen }

pub fn set_damper(drops_at: Setting) {
  @has_started = true
  game.set_damper(drops_at)
}

pub fn lay_last_house() {
  @has_started = true
  game.lay_last_house()
}

pub fn press() {
  if @spot is some(spot) and not @is_pressed {
    @is_pressed = true
    @has_started = true
    @beats_pressed = 0
    work_at(spot)
  }
}

pub fn release() { @is_pressed = false }

// A quick stroke skips squares, so the line between its points is filled in.
pub fn move_to(target: Spot?) {
  if @is_pressed and @spot is some(from) and target is some(to) {
    for passed in grid.line(from, to)[1..] { work_at(passed) }
  }

  @spot = target
}

pub fn step(side: Side) {
  move_to(if @spot is some(from) { grid.beside(from, side) else from } else { keyboard_start })
}

pub fn press_by_key() {
  if @spot is none { move_to(keyboard_start) }
  press()
}

pub fn advance(ms: Size) {
  if not @has_started { return }
  @ms_since_beat += ms
  while @ms_since_beat >= beat_ms {
    @ms_since_beat -= beat_ms
    game.settle(@is_pressed and @tool == :clay)
    keep_pouring()
  }

  game.spend(ms)
}

fn keep_pouring() {
  if @is_pressed and @spot is some(spot) {
    @beats_pressed += 1
    if @tool == :stone or @beats_pressed % beats_per_handful == 0 { work_at(spot) }
  }
}

// Stones come two at a time, since there are so many to lay.
fn work_at(target: Spot) {
  game.use_tool(@tool, target)
  if @tool == :stone and grid.beside(target, :above) is some(above) { game.use_tool(:stone, above) }
  if @tool == :clay { close_gap(target) }
}

fn close_gap(daub: Spot) {
  if game.current.stage is :building(site) and shelf.joint(site.layout, daub) is some(gap) {
    game.use_tool(:clay, gap)
  }
}
