import test_tabs { css, role, wait }
import ../helpers { figures, open_worksite, piles, stroke }

with test_tabs

test "the advice follows the work, and warns of a blocked flue" {
  set_time_limit(2m)
  tab = open_worksite()
  expect tab.has_text(css(".advice"), "Drag clay")
  stroke(tab, "Clay", (13, 5), (48, 5))
  expect tab.has_text(css(".advice"), "Take stone")
  for row in [4, 2] { stroke(tab, "Stone", (13, row), (48, row)) }
  expect tab.has_text(css(".advice"), "Pour logs")
  stroke(tab, "Logs", (1, 10), (4, 10))
  stroke(tab, "Needles", (8, 10), (8, 10))
  expect tab.has_text(css(".advice"), "Sprinkle pine needles")
  stroke(tab, "Needles", (5, 10), (5, 10))
  stroke(tab, "Clay", (30, 6), (30, 10))
  expect tab.has_text(css(".advice"), "The flue is blocked!")
  stroke(tab, "Dig", (30, 10), (30, 10))
  expect tab.has_text(css(".advice"), "Light the fire when you dare.")
}

test "a shelf that stops just short of the walls reaches them" {
  set_time_limit(2m)
  tab = open_worksite()
  stroke(tab, "Clay", (14, 5), (47, 5))
  expect piles(tab).starts_with("64 left")
}

test "a baffle behind the throat leaves the way over it open" {
  set_time_limit(2m)
  tab = open_worksite()
  stroke(tab, "Clay", (14, 10), (14, 6))
  expect piles(tab).starts_with("95 left") and tab.has_text(css(".advice"), "Drag clay")
}

test "the damper offers Never, and each quarter hour from 8:15 pm to 5:45 am" {
  set_time_limit(2m)
  times = open_worksite().texts(css("option"))
  expect times.size == 40 and Set.of(times).size == 40
  expect times[..3] == ["Never", "8:15 pm", "8:30 pm"] and times[39] == "5:45 am"
}

test "changing the damper starts the minute, costs nothing, and can be taken back" {
  set_time_limit(2m)
  tab = open_worksite()
  tab.focus("Damper")
  wait(2s)
  expect tab.texts(role(:timer)) == ["60"]
  tab.type("Damper", "5:45 am")
  wait(1.25s)
  expect tab.texts(role(:timer)) == ["59"]
  expect piles(tab) == "100 left, 150 left, 27 left, 14 left"
  tab.type("Damper", "Never")
  tab.click("Light the fire")
  expect figures(tab)[4] == "Never" and tab.count(css("select")) == 0
}

test "a material's key picks it, and leaves the damper alone, while that has the focus" {
  set_time_limit(2m)
  tab = open_worksite()
  tab.focus("Damper")
  tab.press("down")
  tab.press("3")
  expect tab.texts(css(".tools [aria-pressed=true] b")) == ["Logs"]
  tab.click("Light the fire")
  expect figures(tab)[4] == "8:15 pm"
}

test "a builder sees the cutaway and all the controls without scrolling" {
  set_time_limit(2m)
  tab = helpers.open_on_device(each(false, true))
  tab.click("Start the picture")
  tab.click("Roll up your sleeves")
  helpers.expect_worksite_in_view(tab, 11)
}
