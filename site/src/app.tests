import test_tabs { BrowserTab, css, role, wait }
import ./helpers { brightness, on_screen, open_worksite, piles, point_at, stroke }

with test_tabs

// Holds the pointer on the knob of the pot's lid, for longer than any pile lasts.
fn pour_through_pot(tab: BrowserTab, key: Str) {
  tab.press(key)
  point_at(tab, (5, -3))
  tab.pointer_down()
  wait(4s)
  tab.pointer_up()
}

test "the example turn in README.md gives the morning that it says" {
  set_time_limit(2m)
  tab = helpers.open_contest()
  helpers.call(tab, "Mina")
  helpers.build_slab(tab, 4)
  pour_through_pot(tab, "3")
  pour_through_pot(tab, "4")
  expect piles(tab) == "64 left, 6 left, 0 left, 0 left"
  helpers.sleep_through(tab)
  expect helpers.figures(tab) == ["7 h 38 min", "burnt", "Never"]
  expect tab.texts(css(".opinion > *")) == [
    "“Not bad. I shall tell the neighbors I built it.”",
    "The rice burned. Spread the logs out from under the pot.",
  ]
  expect tab.texts(css(".account li b")) == ["26%", "16%", "19%", "39%", "0%"]
  expect tab.name_of(css("#film"))
    == "The toasted paper: The Toasted Hills, 79°; The Pleasant Plains, 40°"
}

test "each stroke comes off its own pile, and digging puts it back" {
  set_time_limit(2m)
  tab = open_worksite()
  expect piles(tab) == "100 left, 150 left, 27 left, 14 left"
  stroke(tab, "Clay", (13, 10), (22, 10))
  stroke(tab, "Stone", (30, 10), (32, 10))
  stroke(tab, "Logs", (1, 10), (9, 10))
  stroke(tab, "Needles", (3, 9), (4, 9))
  expect piles(tab) == "90 left, 144 left, 18 left, 12 left"
  stroke(tab, "Dig", (20, 10), (30, 10))
  expect piles(tab) == "93 left, 145 left, 18 left, 12 left"
}

test "stone is drawn on the shelf that caught it, and on the ground where there was none" {
  set_time_limit(2m)
  tab = open_worksite()
  stroke(tab, "Clay", (13, 5), (25, 5))
  stroke(tab, "Stone", (13, 1), (40, 1))
  wait(1s)
  expect brightness(tab, (20, 4)) > 70 and brightness(tab, (20, 10)) < 40
  expect brightness(tab, (35, 4)) < 40 and brightness(tab, (35, 10)) > 70
}

test "the minute starts at the first touch, and ends in the middle of a stroke" {
  set_time_limit(2m)
  tab = open_worksite()
  wait(3s)
  expect tab.texts(role(:timer)) == ["60"]
  point_at(tab, (20, 10))
  tab.pointer_down()
  wait(58.5s)
  expect tab.texts(role(:timer)) == ["2"]
  wait(2s)
  expect tab.count(role(:timer)) == 0
}

test "the minute waits while the tab is hidden" {
  set_time_limit(2m)
  tab = open_worksite()
  stroke(tab, "Clay", (20, 10), (20, 10))
  wait(5.25s)
  expect tab.texts(role(:timer)) == ["55"]
  tab.hide()
  wait(5m)
  tab.show()
  wait(1s)
  expect tab.texts(role(:timer)) == ["54"]
}

test "a reload asks first, and then begins a new contest" {
  set_time_limit(2m)
  tab = open_worksite()
  helpers.sleep_through(tab)
  tab.reload()
  expect tab.browser_messages() == ["Leave site?"]
  tab.click("Start the picture")
  expect tab.texts(css("h2")) == ["Enter grandchild no. 1"]
}

test "the browser asks before leaving exactly when there's a house or a turn to lose" {
  set_time_limit(4m)
  steps = [
    ("Start the picture", false),
    ("Roll up your sleeves", true),
    ("Light the fire", true),
    ("Skip to dawn", true),
    ("Next grandchild", true),
    ("Nobody else? Hear the verdict", true),
    ("A new night", true),
    ("Start the picture", false),
  ]

  last = each(0..steps.size)
  tab = helpers.open_page()
  for (button, _) in steps[..=last] {
    tab.click(button)
    wait(1s)
  }

  tab.reload()
  expect tab.browser_messages().has("Leave site?") == steps[last].1
}

test "a held hand keeps pouring, and a canceled touch stops it" {
  set_time_limit(2m)
  tab = open_worksite()
  tab.press("3")
  (x, y) = on_screen(tab, (5, 3))
  tab.finger_down(css("#film"), x, y)
  wait(1s)
  tab.cancel_touch()
  expect piles(tab) == "100 left, 150 left, 18 left, 14 left"
  wait(1s)
  expect piles(tab) == "100 left, 150 left, 18 left, 14 left"
}

test "the keyboard can build" {
  set_time_limit(2m)
  tab = open_worksite()
  tab.focus(css("#film"))
  tab.press("right")
  tab.key_down("space")
  for _ in 0..3 { tab.press("right") }
  tab.key_up("space")
  tab.press("right")
  expect piles(tab) == "96 left, 150 left, 27 left, 14 left"
}

test "the keyboard builds if Space is held before the first arrow" {
  set_time_limit(2m)
  tab = open_worksite()
  tab.key_down("space")
  for _ in 0..3 { tab.press("right") }
  tab.key_up("space")
  expect piles(tab) == "96 left, 150 left, 27 left, 14 left"
}

test "a double click on the match doesn't skip the night" {
  set_time_limit(2m)
  tab = open_worksite()
  tab.double_click("Light the fire")
  wait(500ms)
  expect helpers.figures(tab)[0] == "8:10 pm"
}

test "a double click on the sleeves doesn't start the minute, or daub any clay" {
  set_time_limit(2m)
  tab = helpers.open_contest()
  tab.double_click("Roll up your sleeves")
  wait(2s)
  expect tab.texts(role(:timer)) == ["60"] and piles(tab).starts_with("100 left")

  // A later press on the same place is meant.
  tab.pointer_down()
  expect piles(tab).starts_with("99 left")
}

// What the page shows after each button that changes the scene.
fn scenes(width: Int, height: Int, press: fn(BrowserTab, Str)) -> List<Text> {
  tab = helpers.open_page()
  tab.resize(width, height)
  var shown = List<Text>()
  for button in [
    "Start the picture",
    "Roll up your sleeves",
    "Light the fire",
    "Yes, Grandmother",
    "Skip to dawn",
    "Hear the verdict",
    "Another challenger",
    "Roll up your sleeves",
    "Light the fire",
    "Skip to dawn",
    "Next grandchild",
    "Nobody else? Hear the verdict",
    "A new night",
  ] {
    press(tab, button)

    // Otherwise a tip would show for whatever has come under the pointer, unless a press hid it.
    tab.hover("Piano")
    wait(1s)
    shown.push(tab.screen())
  }

  tab.close()
  shown
}

test "wherever a button changes the scene, a double click does just what one click does" {
  set_time_limit(4m)
  (width, height) = each((1280, 800), (844, 390), (390, 800))
  twice = scenes(width, height, (tab, button) => tab.double_click(button))
  once = scenes(width, height, (tab, button) => tab.click(button))
  for i, scene in once { expect twice[i] == scene }
}

test "every screen fits a phone" {
  set_time_limit(2m)
  tab = helpers.open_page()
  tab.resize(390, 800)
  for step in [
    "Start the picture",
    "Roll up your sleeves",
    "Light the fire",
    "Skip to dawn",
    "Hear the verdict",
    "A new night",
  ] {
    tab.click(step)
    wait(1s)
    expect not tab.overflows_horizontally(css("html"))
  }
}

test "pressing things at random breaks nothing" {
  set_time_limit(2m)
  helpers.open_page().run_random_steps(40)
}
