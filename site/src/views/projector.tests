import test_tabs { BrowserTab, css, role, wait }
import ../helpers { brightness, on_screen, open_worksite, piles, point_at, stroke }

with test_tabs

// How many different shades the cold floor's paper has in two seconds.
fn shades(tab: BrowserTab) -> Int {
  var seen = Set<Int>()
  for _ in 0..8 {
    wait(250ms)
    seen.add(brightness(tab, (20, -1)))
  }

  seen.size
}

test "the picture flickers, except for someone who has asked for less motion" {
  set_time_limit(2m)
  tab = open_worksite()
  wait(1s)
  expect shades(tab) == 1
  tab.set_reduced_motion(false)
  expect shades(tab) > 2
}

test "a second finger doesn't draw a line across from the first" {
  set_time_limit(2m)
  tab = open_worksite()
  (first_x, y) = on_screen(tab, (20, 10))
  (second_x, _) = on_screen(tab, (40, 10))
  tab.finger_down(css("#film"), first_x, y)
  tab.finger_down(css("#film"), second_x, y, finger: 2)
  tab.finger_move(css("#film"), second_x + 40.0, y, finger: 2)
  expect piles(tab).starts_with("99 left")
}

test "a key that's let go after the focus has left doesn't go on pouring" {
  set_time_limit(2m)
  tab = open_worksite()
  tab.press("3")
  point_at(tab, (5, 3))
  tab.key_down("space")
  tab.press("tab")
  wait(1s)
  expect piles(tab) == "100 left, 150 left, 26 left, 14 left"
}

test "logs poured from just above the pot land in the hearth, but the sky takes nothing" {
  set_time_limit(2m)
  tab = open_worksite()
  stroke(tab, "Logs", (5, -12), (8, -12))
  expect piles(tab) == "100 left, 150 left, 27 left, 14 left"
  stroke(tab, "Logs", (5, -1), (5, -1))
  wait(1s)
  expect piles(tab) == "100 left, 150 left, 26 left, 14 left" and brightness(tab, (5, 10)) > 70
}

type Beginning = untouched | arrow_key | pointer_in_sky | pointer_under_floor

test "Space builds and starts the minute, however the hand was left" {
  set_time_limit(2m)
  tab = open_worksite()
  match each(Beginning.all) {
    :untouched => {}
    :arrow_key => tab.press("down")
    :pointer_in_sky => point_at(tab, (20, -12))
    :pointer_under_floor => point_at(tab, (20, 5))
  }

  tab.press("space")
  wait(1.25s)
  expect piles(tab).starts_with("99 left") and tab.texts(role(:timer)) == ["59"]
}

test "a right click neither builds nor starts the minute, and a left click there does both" {
  set_time_limit(2m)
  tab = open_worksite()
  point_at(tab, (20, 10))
  tab.right_click(css("#film"))
  wait(2s)
  expect piles(tab).starts_with("100 left")
  expect tab.texts(css(".countdown > *")) == ["60", "seconds, from your first touch"]

  point_at(tab, (20, 10))
  tab.pointer_down()
  tab.pointer_up()
  expect piles(tab).starts_with("99 left")
    and tab.texts(css(".countdown small")) == ["seconds left"]
}
