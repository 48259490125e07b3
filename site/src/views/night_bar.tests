import test_tabs { wait }
import ../helpers { brightness, figures, lay_fire, open_worksite, point_at, stroke, watch_until }

with test_tabs

test "with no fire the night runs at twenty minutes a second, or eighty in a hurry" {
  set_time_limit(2m)
  tab = open_worksite()
  tab.click("Light the fire")
  wait(1s)
  expect figures(tab) == ["8:20 pm", "freezing", "0 min", "raw"]
  tab.click("Yes, Grandmother")
  tab.click("Crank faster")
  wait(1s)
  expect figures(tab)[0] == "9:40 pm"
}

test "the floor glows from the fire's end first" {
  set_time_limit(2m)
  tab = open_worksite()
  lay_fire(tab)
  expect brightness(tab, (13, 0)) < 90
  tab.click("Light the fire")
  tab.click("Crank faster")
  watch_until(tab, "9:2")
  expect brightness(tab, (13, 0)) > 200 and brightness(tab, (48, 0)) < 110
  expect figures(tab)[3] == "cooked"
}

test "hands are off once the fire is lit" {
  set_time_limit(2m)
  tab = open_worksite()
  stroke(tab, "Clay", (20, 10), (20, 10))
  tab.click("Light the fire")
  point_at(tab, (30, 10))
  tab.pointer_down()
  wait(500ms)
  expect brightness(tab, (30, 10)) < 35 < brightness(tab, (20, 10))
}
