import test_tabs { BrowserTab, css, role, wait }
import ../helpers {
  build_tumbled_fire_under, call, figures, open_worksite, piles, sleep_through, stroke,
}

with test_tabs

test "the advice follows the work, and warns of a blocked flue" {
  set_time_limit(2m)
  tab = open_worksite()
  expect tab.has_text(css(".advice"), "Drag clay")
  stroke(tab, "Clay", (13, 5), (48, 5))
  expect tab.has_text(css(".advice"), "Take stone")
  for row in [4, 2] { stroke(tab, "Stone", (13, row), (48, row)) }
  expect tab.has_text(css(".advice"), "Pour logs")
  stroke(tab, "Logs", (1, 10), (4, 10))
  stroke(tab, "Needles", (8, 10), (8, 10))
  expect tab.has_text(css(".advice"), "Sprinkle pine needles")
  stroke(tab, "Needles", (5, 10), (5, 10))
  stroke(tab, "Clay", (30, 6), (30, 10))
  expect tab.has_text(css(".advice"), "The flue is blocked!")
  stroke(tab, "Dig", (30, 10), (30, 10))
  expect tab.has_text(css(".advice"), "Light the fire when you dare.")
}

test "a shelf that stops just short of the walls reaches them" {
  set_time_limit(2m)
  tab = open_worksite()
  stroke(tab, "Clay", (14, 5), (47, 5))
  expect piles(tab).starts_with("64 left")
}

test "a baffle behind the throat leaves the way over it open" {
  set_time_limit(2m)
  tab = open_worksite()
  stroke(tab, "Clay", (14, 10), (14, 6))
  expect piles(tab).starts_with("95 left") and tab.has_text(css(".advice"), "Drag clay")
}

test "the damper offers Never, and each quarter hour from 8:15 pm to 5:45 am" {
  set_time_limit(2m)
  times = open_worksite().texts(css("option"))
  expect times.size == 40 and Set.of(times).size == 40
  expect times[..3] == ["Never", "8:15 pm", "8:30 pm"] and times[39] == "5:45 am"
}

test "changing the damper starts the minute, costs nothing, and can be taken back" {
  set_time_limit(2m)
  tab = open_worksite()
  tab.focus("Damper")
  wait(2s)
  expect tab.texts(role(:timer)) == ["60"]
  tab.type("Damper", "5:45 am")
  wait(1.25s)
  expect tab.texts(role(:timer)) == ["59"]
  expect piles(tab) == "100 left, 150 left, 27 left, 14 left"
  tab.type("Damper", "Never")
  tab.click("Light the fire")
  expect figures(tab)[4] == "Never" and tab.count(css("select")) == 0
}

test "a material's key picks it, and leaves the damper alone, while that has the focus" {
  set_time_limit(2m)
  tab = open_worksite()
  tab.focus("Damper")
  tab.press("down")
  tab.press("3")
  expect tab.texts(css(".tools [aria-pressed=true] b")) == ["Logs"]
  tab.click("Light the fire")
  expect figures(tab)[4] == "8:15 pm"
}

fn expect_all_in_view(tab: BrowserTab, count: Int) {
  for (width, height) in [(1366, 768), (1366, 650), (844, 390), (667, 375), (360, 640)] {
    tab.resize(width, height)
    parts = tab.bounding_boxes(css("#film, .bar button, .damper > *, .countdown"))
    expect parts.size == count and tab.bounding_box(css("html")).height <= F64(height)
    expect not tab.overflows_horizontally(css("html, .bar button"))
    for i, part in parts {
      expect helpers.is_on_screen(part, width, height)
      expect not parts[..i].any(other => other.overlaps(part))
    }
  }
}

test "a builder sees the cutaway and all the controls without scrolling" {
  set_time_limit(2m)
  tab = helpers.open_on_device(each(false, true))
  tab.click("Start the picture")
  tab.click("Roll up your sleeves")
  expect_all_in_view(tab, 11)
}

const last_house = css(".last-house")

fn call_next(tab: BrowserTab, name: Str) {
  tab.click("Next grandchild")
  call(tab, name)
}

fn begin_new_night(tab: BrowserTab, evening: Str) {
  for step in ["Hear the verdict", "A new night"] { tab.click(step) }
  tab.click(css(".evenings b", text: evening))
  for step in ["Start the picture", "Roll up your sleeves"] { tab.click(step) }
}

// Plays the opening contest, and calls the first builder of the next.
fn after_opening_contest(evening: Str) -> BrowserTab {
  tab = helpers.open_contest()
  call(tab, "Mina")
  expect tab.count(last_house) == 0
  tab.type("Damper", "10:15 pm")
  build_tumbled_fire_under(tab, 2)
  sleep_through(tab)
  expect figures(tab)[0] == "8 h 31 min"
  call_next(tab, "Joon")
  expect tab.count(last_house) == 0
  build_tumbled_fire_under(tab, 1)
  sleep_through(tab)
  expect figures(tab)[0] == "5 h 59 min"
  begin_new_night(tab, evening)
  tab
}

fn whose(tab: BrowserTab) -> Text { tab.texts(css(".last-house small"))[0] }

test "every builder gets last night's house, whoever leads tonight, and keeps their own damper" {
  set_time_limit(2m)
  tab = after_opening_contest("First Frost")
  wait(2s)
  expect piles(tab) == "100 left, 150 left, 27 left, 14 left" and tab.texts(role(:timer)) == ["60"]
  expect tab.name_of(last_house) == "Last night’s house Mina’s"
  tab.click(last_house)
  wait(1.25s)
  expect piles(tab) == "64 left, 78 left, 0 left, 10 left" and tab.texts(role(:timer)) == ["59"]
  expect helpers.brightness(tab, (20, 2)) > 70 and helpers.brightness(tab, (20, 4)) < 40
  sleep_through(tab)
  expect figures(tab) == ["6 h 46 min", "cooked", "Never"]

  call_next(tab, "Second")
  tab.type("Damper", "10:15 pm")
  build_tumbled_fire_under(tab, 1)
  sleep_through(tab)
  expect figures(tab)[0] == "8 h 00 min"

  call_next(tab, "Third")
  expect piles(tab) == "100 left, 150 left, 27 left, 14 left" and whose(tab) == "Mina’s"
  tab.type("Damper", "10:15 pm")
  tab.focus("Damper")
  tab.press("shift+tab")
  tab.press("space")
  expect piles(tab) == "64 left, 78 left, 0 left, 10 left" and tab.is_focused(css("#film"))
  sleep_through(tab)
  expect figures(tab) == ["8 h 31 min", "cooked", "10:15 pm"]
}

test "on a colder night, last night's house leaves wood to spare" {
  set_time_limit(2m)
  tab = after_opening_contest("The Great Cold")
  tab.tap(last_house)
  expect piles(tab) == "64 left, 108 left, 9 left, 10 left" and whose(tab) == "Mina’s"
  sleep_through(tab)
  expect figures(tab)[0] == "4 h 30 min"
  expect tab.texts(css(".opinion p")) == ["The floor was cold at dawn. Burn more wood."]
}

test "on a leaner night, the button says that it lays only part of the house" {
  set_time_limit(2m)
  tab = after_opening_contest("The Lean Winter")
  expect whose(tab) == "part of Mina’s"
  tab.focus(last_house)
  tab.press("enter")
  expect piles(tab) == "64 left, 8 left, 0 left, 10 left"
  wait(1s)
  sleep_through(tab)
  expect figures(tab)[..2] == ["4 h 15 min", "cooked"]
}

test "the house that the chalk teaches keeps its stone against the floor on a leaner night" {
  set_time_limit(2m)
  tab = helpers.open_contest()
  call(tab, "Mina")
  build_tumbled_fire_under(tab, 4)
  sleep_through(tab)
  expect figures(tab)[0] == "7 h 59 min"
  begin_new_night(tab, "The Lean Winter")
  tab.click(last_house)
  wait(1s)
  expect whose(tab) == "part of Mina’s" and piles(tab) == "64 left, 0 left, 0 left, 10 left"
  expect helpers.brightness(tab, (20, 1)) > 70 and helpers.brightness(tab, (40, 4)) < 40
  sleep_through(tab)
  expect figures(tab)[0] == "5 h 13 min"
}

test "last night's house is greyed out while anything is laid, and can be dug out" {
  set_time_limit(2m)
  tab = after_opening_contest("First Frost")
  stroke(tab, "Clay", (30, 10), (30, 10))
  expect tab.is_disabled(last_house)

  // A test can't aim at a disabled button, so this aims at its place on the bar.
  (button, bar) = (tab.bounding_box(last_house), tab.bounding_box(css(".bar")))
  tab.point_at(css(".bar"), button.x - bar.x + 20.0, button.y - bar.y + 20.0)
  tab.pointer_down()
  tab.pointer_up()
  wait(5.25s)
  expect piles(tab) == "99 left, 150 left, 27 left, 14 left"

  stroke(tab, "Dig", (30, 10), (30, 10))
  expect tab.texts(role(:timer)) == ["55"]
  tab.click(last_house)
  expect piles(tab) == "64 left, 78 left, 0 left, 10 left"
  expect tab.texts(role(:timer)) == ["55"] and tab.is_disabled(last_house)
  stroke(tab, "Dig", (2, 7), (5, 7))
  expect piles(tab) == "64 left, 78 left, 0 left, 14 left"
  sleep_through(tab)
  expect tab.texts(css(".opinion p"))[0].starts_with("Nothing caught.")
}

test "of tied winners, last night's house is the earlier one's" {
  set_time_limit(2m)
  tab = helpers.open_contest()
  call(tab, "Mina")
  build_tumbled_fire_under(tab, 2)
  stroke(tab, "Needles", (30, 10), (30, 10))
  sleep_through(tab)
  expect figures(tab)[0] == "6 h 46 min"
  call_next(tab, "Joon")
  build_tumbled_fire_under(tab, 2)
  sleep_through(tab)
  expect figures(tab)[0] == "6 h 46 min"
  begin_new_night(tab, "First Frost")
  tab.click(last_house)
  expect whose(tab) == "Mina’s" and piles(tab) == "64 left, 78 left, 0 left, 9 left"
}

test "there's no last night's house after the cat has won, or after a reload" {
  set_time_limit(2m)
  tab = after_opening_contest("First Frost")
  expect tab.count(last_house) == 1
  if each(false, true) {
    tab.reload()
    for step in ["Start the picture", "Roll up your sleeves"] { tab.click(step) }
  } else {
    sleep_through(tab)
    begin_new_night(tab, "First Frost")
  }

  expect tab.is_visible("Light the fire") and tab.count(last_house) == 0
}

test "a late challenger who wins after the verdict was had back gives the house" {
  set_time_limit(2m)
  tab = open_worksite()
  build_tumbled_fire_under(tab, 1)
  sleep_through(tab)
  for step in ["Hear the verdict", "A new night", "Back to the verdict", "Another challenger"] {
    tab.click(step)
  }

  call(tab, "Sun-hui")
  expect tab.count(last_house) == 0
  build_tumbled_fire_under(tab, 2)
  sleep_through(tab)
  begin_new_night(tab, "First Frost")
  tab.click(last_house)
  expect whose(tab) == "Sun-hui 2’s" and piles(tab) == "64 left, 78 left, 0 left, 10 left"
}

test "last night's house is in view with the other controls, however long its builder's name" {
  set_time_limit(4m)
  tab = helpers.open_on_device(each(false, true))
  tab.click("Start the picture")
  (name, evening, shown) = each(
    ("Mina", "First Frost", "Mina 2’s"),
    ("WWWWWWWWWWWWWWWW", "The Lean Winter", "part of WWWWWWWWWWWWWWWW 2’s"),
  )

  call(tab, name)
  sleep_through(tab)
  call_next(tab, name)
  helpers.lay_tumbled_fire(tab)
  sleep_through(tab)
  begin_new_night(tab, evening)
  expect whose(tab) == shown
  expect_all_in_view(tab, 12)
  tab.tap(last_house)
  expect tab.is_disabled(last_house)
  expect_all_in_view(tab, 12)
}
