import test_tabs { BrowserTab, css, role, wait }
import ../helpers {
  brightness, build_tumbled_fire_under, call, figures, open_worksite, piles, sleep_through, stroke,
}

with test_tabs

const house_button = css(".last-house")

fn call_next(tab: BrowserTab, name: Str) {
  tab.click("Next grandchild")
  call(tab, name)
}

fn begin_new_night(tab: BrowserTab, evening: Str) {
  for step in ["Hear the verdict", "A new night"] { tab.click(step) }
  tab.click(css(".evenings b", text: evening))
  for step in ["Start the picture", "Roll up your sleeves"] { tab.click(step) }
}

// Plays the opening contest, and calls the first builder of the next.
fn after_opening_contest(evening: Str) -> BrowserTab {
  tab = helpers.open_contest()
  call(tab, "Mina")
  expect tab.count(house_button) == 0
  tab.type("Damper", "10:15 pm")
  build_tumbled_fire_under(tab, 2)
  sleep_through(tab)
  expect figures(tab)[0] == "8 h 31 min"
  call_next(tab, "Joon")
  expect tab.count(house_button) == 0
  build_tumbled_fire_under(tab, 1)
  sleep_through(tab)
  expect figures(tab)[0] == "5 h 59 min"
  begin_new_night(tab, evening)
  tab
}

fn whose(tab: BrowserTab) -> Text { tab.texts(css(".last-house small"))[0] }

test "every builder gets last night's house, whoever leads tonight, and keeps their own damper" {
  set_time_limit(2m)
  tab = after_opening_contest("First Frost")
  wait(2s)
  expect piles(tab) == "100 left, 150 left, 27 left, 14 left" and tab.texts(role(:timer)) == ["60"]
  expect tab.name_of(house_button) == "Last night’s house Mina’s"
  tab.click(house_button)
  wait(1.25s)
  expect piles(tab) == "64 left, 78 left, 0 left, 10 left" and tab.texts(role(:timer)) == ["59"]
  expect brightness(tab, (20, 2)) > 70 and brightness(tab, (20, 4)) < 40
  sleep_through(tab)
  expect figures(tab) == ["6 h 46 min", "cooked", "Never"]

  call_next(tab, "Second")
  tab.type("Damper", "10:15 pm")
  build_tumbled_fire_under(tab, 1)
  sleep_through(tab)
  expect figures(tab)[0] == "8 h 00 min"

  call_next(tab, "Third")
  expect piles(tab) == "100 left, 150 left, 27 left, 14 left" and whose(tab) == "Mina’s"
  tab.type("Damper", "10:15 pm")
  tab.focus("Damper")
  tab.press("shift+tab")
  tab.press("space")
  expect piles(tab) == "64 left, 78 left, 0 left, 10 left" and tab.is_focused(css("#film"))
  sleep_through(tab)
  expect figures(tab) == ["8 h 31 min", "cooked", "10:15 pm"]
}

test "on a colder night, last night's house leaves wood to spare" {
  set_time_limit(2m)
  tab = after_opening_contest("The Great Cold")
  tab.tap(house_button)
  expect piles(tab) == "64 left, 108 left, 9 left, 10 left" and whose(tab) == "Mina’s"
  sleep_through(tab)
  expect figures(tab)[0] == "4 h 30 min"
  expect tab.texts(css(".opinion p")) == ["The floor was cold at dawn. Burn more wood."]
}

test "on a leaner night, the button says that it lays only part of the house" {
  set_time_limit(2m)
  tab = after_opening_contest("The Lean Winter")
  expect whose(tab) == "part of Mina’s"
  tab.focus(house_button)
  tab.press("enter")
  expect piles(tab) == "64 left, 8 left, 0 left, 10 left"
  wait(1s)
  sleep_through(tab)
  expect figures(tab)[..2] == ["4 h 15 min", "cooked"]
}

test "the house that the chalk teaches keeps its stone against the floor on a leaner night" {
  set_time_limit(2m)
  tab = helpers.open_contest()
  call(tab, "Mina")
  build_tumbled_fire_under(tab, 4)
  sleep_through(tab)
  expect figures(tab)[0] == "7 h 59 min"
  begin_new_night(tab, "The Lean Winter")
  tab.click(house_button)
  wait(1s)
  expect whose(tab) == "part of Mina’s" and piles(tab) == "64 left, 0 left, 0 left, 10 left"
  expect brightness(tab, (20, 1)) > 70 and brightness(tab, (40, 4)) < 40
  sleep_through(tab)
  expect figures(tab)[0] == "5 h 13 min"
}

test "last night's house is greyed out while anything is laid, and can be dug out" {
  set_time_limit(2m)
  tab = after_opening_contest("First Frost")
  stroke(tab, "Clay", (30, 10), (30, 10))
  expect tab.is_disabled(house_button)

  // A test can't aim at a disabled button, so this aims at its place on the bar.
  (place, bar) = (tab.bounding_box(house_button), tab.bounding_box(css(".bar")))
  tab.point_at(css(".bar"), place.x - bar.x + 20.0, place.y - bar.y + 20.0)
  tab.pointer_down()
  tab.pointer_up()
  wait(5.25s)
  expect piles(tab) == "99 left, 150 left, 27 left, 14 left"

  stroke(tab, "Dig", (30, 10), (30, 10))
  expect tab.texts(role(:timer)) == ["55"]
  tab.click(house_button)
  expect piles(tab) == "64 left, 78 left, 0 left, 10 left"
  expect tab.texts(role(:timer)) == ["55"] and tab.is_disabled(house_button)
  stroke(tab, "Dig", (2, 7), (5, 7))
  expect piles(tab) == "64 left, 78 left, 0 left, 14 left"
  sleep_through(tab)
  expect tab.texts(css(".opinion p"))[0].starts_with("Nothing caught.")
}

test "of tied winners, last night's house is the earlier one's" {
  set_time_limit(2m)
  tab = helpers.open_contest()
  call(tab, "Mina")
  build_tumbled_fire_under(tab, 2)
  stroke(tab, "Needles", (30, 10), (30, 10))
  sleep_through(tab)
  expect figures(tab)[0] == "6 h 46 min"
  call_next(tab, "Joon")
  build_tumbled_fire_under(tab, 2)
  sleep_through(tab)
  expect figures(tab)[0] == "6 h 46 min"
  begin_new_night(tab, "First Frost")
  tab.click(house_button)
  expect whose(tab) == "Mina’s" and piles(tab) == "64 left, 78 left, 0 left, 9 left"
}

test "there's no last night's house after the cat has won, or after a reload" {
  set_time_limit(2m)
  tab = after_opening_contest("First Frost")
  expect tab.count(house_button) == 1
  if each(false, true) {
    tab.reload()
    for step in ["Start the picture", "Roll up your sleeves"] { tab.click(step) }
  } else {
    sleep_through(tab)
    begin_new_night(tab, "First Frost")
  }

  expect tab.is_visible("Light the fire") and tab.count(house_button) == 0
}

test "a late challenger who wins after the verdict was had back gives the house" {
  set_time_limit(2m)
  tab = open_worksite()
  build_tumbled_fire_under(tab, 1)
  sleep_through(tab)
  for step in ["Hear the verdict", "A new night", "Back to the verdict", "Another challenger"] {
    tab.click(step)
  }

  call(tab, "Sun-hui")
  expect tab.count(house_button) == 0
  build_tumbled_fire_under(tab, 2)
  sleep_through(tab)
  begin_new_night(tab, "First Frost")
  tab.click(house_button)
  expect whose(tab) == "Sun-hui 2’s" and piles(tab) == "64 left, 78 left, 0 left, 10 left"
}

test "last night's house is in view with the other controls, however long its builder's name" {
  set_time_limit(4m)
  tab = helpers.open_on_device(each(false, true))
  tab.click("Start the picture")
  (name, evening, shown) = each(
    ("Mina", "First Frost", "Mina 2’s"),
    ("WWWWWWWWWWWWWWWW", "The Lean Winter", "part of WWWWWWWWWWWWWWWW 2’s"),
  )

  call(tab, name)
  sleep_through(tab)
  call_next(tab, name)
  helpers.lay_tumbled_fire(tab)
  sleep_through(tab)
  begin_new_night(tab, evening)
  expect whose(tab) == shown
  helpers.expect_worksite_in_view(tab, 12)
  tab.tap(house_button)
  expect tab.is_disabled(house_button)
  helpers.expect_worksite_in_view(tab, 12)
}
