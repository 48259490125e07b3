import test_tabs { css, wait }
import ../helpers {
  Film, brightness, build_slab, figures, lay_square_fire, open_worksite, point_at, stroke,
  watch_until,
}
import ../rules/samples

with test_tabs

test "with no fire the night runs at twenty minutes a second, or eighty in a hurry" {
  set_time_limit(2m)
  tab = open_worksite()
  tab.click("Light the fire")
  wait(1s)
  expect figures(tab) == ["8:20 pm", "freezing", "0 min", "raw", "Never"]
  tab.click("Yes, Grandmother")
  tab.click("Crank faster")
  wait(1s)
  expect figures(tab)[0] == "9:40 pm"
}

test "the floor glows from the fire's end first" {
  set_time_limit(2m)
  tab = open_worksite()
  lay_square_fire(tab)
  expect brightness(tab, (13, 0)) < 90
  tab.click("Light the fire")
  tab.click("Crank faster")
  watch_until(tab, "9:2")
  expect brightness(tab, (13, 0)) > 200 and brightness(tab, (48, 0)) < 110
  expect figures(tab)[3] == "cooked"
}

test "hands are off once the fire is lit" {
  set_time_limit(2m)
  tab = open_worksite()
  stroke(tab, "Clay", (20, 10), (20, 10))
  tab.click("Light the fire")
  point_at(tab, (30, 10))
  tab.pointer_down()
  wait(500ms)
  expect brightness(tab, (30, 10)) < 35 < brightness(tab, (20, 10))
}

test "she's drawn where the warmth first arrives, and her sleep is counted from then" {
  set_time_limit(2m)
  expected = samples.night_after(140, samples.square_fire_under(4))
  dozed_off = expected.diary.find_where(entry => entry.mood == :asleep) else panic("she's awake")

  tab = open_worksite()
  build_slab(tab, 4)
  lay_square_fire(tab)
  tab.click("Light the fire")
  tab.click("Crank faster")
  watch_until(tab, "9:5")

  // Her dark quilt is at the kitchen's end, and there's only paper where she began.
  expect brightness(tab, (17, -5)) < 100 and brightness(tab, (33, -2)) > 200
  watch_until(tab, "10:1")
  minute = 120 + (figures(tab)[0][3..5].to_int() else panic("the clock has no minutes"))
  expect figures(tab)[1..3] == ["asleep", "{minute - dozed_off} min"]
}

test "under a damper at 10:00 pm, she has a card about smoke, and coughs for an hour" {
  set_time_limit(2m)
  tab = open_worksite()
  tab.type("Damper", "10:00 pm")
  helpers.build_tumbled_fire_under(tab, 2)
  tab.click("Light the fire")
  watch_until(tab, "10:10")
  expect tab.texts(css("blockquote")) == ["“I asked to be warmed, child. Not cured.”"]
  watch_until(tab, "10:30")
  smoky_wall = Film(tab).shade(930, 330)
  expect figures(tab)[1] == "coughing" and figures(tab)[4] == "10:00 pm"
  watch_until(tab, "11:1")
  expect figures(tab)[1] == "asleep" and Film(tab).shade(930, 330) > smoky_wall + 30
  tab.click("Skip to dawn")
  expect figures(tab) == ["7 h 23 min", "cooked", "10:00 pm"]
  expect tab.has_text(css(".opinion"), "The damper dropped too soon.")
}

test "logs heaped under the pot burn the rice, and she says so, sniffs, and gives the lesson" {
  set_time_limit(2m)
  tab = open_worksite()
  build_slab(tab, 2)
  stroke(tab, "Clay", (1, 5), (2, 5))
  for column in [1, 2, 8, 9] { stroke(tab, "Clay", (column, 10), (column, 8)) }
  for row in reverse 6..=10 { stroke(tab, "Logs", (3, row), (7, row)) }
  stroke(tab, "Needles", (3, 5), (7, 5))
  expect helpers.piles(tab) == "50 left, 78 left, 2 left, 9 left"

  tab.click("Light the fire")
  watch_until(tab, "10:20")
  expect tab.texts(css("blockquote")) == ["“Something is burning. For once, it is not me.”"]
  watch_until(tab, "10:30")
  expect figures(tab)[1] == "sniffing" and figures(tab)[3] == "burnt"
  tab.click("Skip to dawn")
  expect figures(tab)[0] == "7 h 55 min"
  expect tab.texts(css(".opinion p"))
    == ["The rice burned. Spread the logs out from under the pot."]
}
