import test_tabs { BrowserTab, wait }
import ../helpers { Film, open_worksite, watch_until }

with test_tabs

// How much of the incense stick is left, in fives of pixels.
fn incense(tab: BrowserTab) -> Int {
  film = Film(tab)
  List.filled_by(22, i => 1240 - 5 * i).count(x => film.shade(x, 372) > 170)
}

// Whether the slate is up in the air, and whether it's on the chimney.
fn slate(tab: BrowserTab) -> (Bool, Bool) {
  film = Film(tab)
  (film.shade(1190, 232) > 150, film.shade(1190, 273) > 150)
}

test "the incense burns toward the cord, and the slate falls at the damper's time" {
  set_time_limit(2m)
  tab = open_worksite()
  wait(250ms)
  expect incense(tab) == 0 and slate(tab) == (true, false)
  tab.type("Damper", "9:30 pm")
  wait(250ms)
  whole = incense(tab)
  tab.click("Light the fire")
  watch_until(tab, "9:00")
  expect 0 < incense(tab) < whole
  watch_until(tab, "9:30")
  expect slate(tab) == (true, false)
  watch_until(tab, "9:55")
  expect incense(tab) == 0 and slate(tab) == (false, true)
}
