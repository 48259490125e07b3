import test_tabs { css }
import ../helpers { open_worksite, stroke }

with test_tabs

test "the advice follows the work, and warns of a blocked flue" {
  set_time_limit(2m)
  tab = open_worksite()
  expect tab.has_text(css(".advice"), "Drag clay")
  stroke(tab, "Clay", (13, 5), (48, 5))
  expect tab.has_text(css(".advice"), "Take stone")
  for row in [4, 2] { stroke(tab, "Stone", (13, row), (48, row)) }
  expect tab.has_text(css(".advice"), "Pour logs")
  stroke(tab, "Logs", (1, 10), (4, 10))
  stroke(tab, "Needles", (8, 10), (8, 10))
  expect tab.has_text(css(".advice"), "Sprinkle pine needles")
  stroke(tab, "Needles", (5, 10), (5, 10))
  stroke(tab, "Clay", (30, 6), (30, 10))
  expect tab.has_text(css(".advice"), "The flue is blocked!")
  stroke(tab, "Dig", (30, 10), (30, 10))
  expect tab.has_text(css(".advice"), "Light the fire when you dare.")
}

test "a shelf that stops just short of the walls reaches them" {
  set_time_limit(2m)
  tab = open_worksite()
  stroke(tab, "Clay", (14, 5), (47, 5))
  expect helpers.piles(tab).starts_with("64 left")
}

test "a baffle behind the throat leaves the way over it open" {
  set_time_limit(2m)
  tab = open_worksite()
  stroke(tab, "Clay", (14, 10), (14, 6))
  expect helpers.piles(tab).starts_with("95 left") and tab.has_text(css(".advice"), "Drag clay")
}
