// Runs the night at comic speed.
import ../rules/night
import ./game

const hurry = 4

pub var is_hurried = false

var ms_owed = 0

pub fn toggle_hurry() { @is_hurried = not @is_hurried }

pub fn advance(ms: Size) {
  @ms_owed += if @is_hurried { hurry * ms } else { ms }
  while @ms_owed >= ms_per_minute() {
    @ms_owed -= ms_per_minute()
    game.pass_minute()
  }
}

// There's more to see while the fire is burning.
fn ms_per_minute() -> Int {
  if game.current.stage is :watching(tonight) and tonight.house.flames() > 0 { 100 } else { 50 }
}

pub fn skip_to_dawn() {
  for _ in 0..night.length { game.pass_minute() }
}
