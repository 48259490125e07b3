// Runs the night at comic speed, and stops it for grandmother's title cards.
import ../rules/night
import ../words/remarks { Script }
import ./game

const card_ms = 2750
const hurry = 4

pub var is_hurried = false

// The words on the card that's showing.
pub var remark: Text? = none

var script = Script()

// The time that has gone by since the latest minute or card began.
var ms_waited = 0

pub fn reset() {
  @is_hurried = false
  @script = Script()
  dismiss_remark()
}

pub fn toggle_hurry() { @is_hurried = not @is_hurried }

pub fn dismiss_remark() {
  @remark = none
  @ms_waited = 0
}

// Nobody hurries grandmother while she's speaking.
pub fn advance(ms: Size) {
  @ms_waited += if @is_hurried and @remark is none { hurry * ms } else { ms }
  if @remark is not none and @ms_waited >= card_ms { dismiss_remark() }
  while @remark is none and @ms_waited >= ms_per_minute() {
    @ms_waited -= ms_per_minute()
    game.pass_minute()
    listen()
  }
}

fn listen() {
  if game.current.stage is :watching(tonight) and @script.cue(tonight) is some(topic) {
    @remark = remarks.line_on(topic, game.current.turns.size)
    @ms_waited = 0
  }
}

// There's more to see while the fire is burning.
fn ms_per_minute() -> Int {
  if game.current.stage is :watching(tonight) and tonight.house.flames() > 0 { 100 } else { 50 }
}

pub fn skip_to_dawn() {
  dismiss_remark()
  for _ in 0..night.length { game.pass_minute() }
}
