import test_tabs { BrowserTab, css, wait }
import ../helpers { brightness, on_screen, open_worksite, piles, point_at }

with test_tabs

// How many different shades the cold floor's paper has in two seconds.
fn shades(tab: BrowserTab) -> Int {
  var seen = Set<Int>()
  for _ in 0..8 {
    wait(250ms)
    seen.add(brightness(tab, (20, -1)))
  }

  seen.size
}

test "the picture flickers, except for someone who has asked for less motion" {
  set_time_limit(2m)
  tab = open_worksite()
  wait(1s)
  expect shades(tab) == 1
  tab.set_reduced_motion(false)
  expect shades(tab) > 2
}
