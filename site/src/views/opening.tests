import test_tabs { css, wait }
import ../helpers { brightness, open_page, piles }

with test_tabs

test "a fire burns behind the titles, but the builder gets an empty house and the chosen woodpile" {
  set_time_limit(2m)
  tab = open_page()
  wait(500ms)
  expect tab.is_visible("Grandmother Is Done Underneath") and brightness(tab, (15, 2)) > 100
  tab.click(css("b", text: "The Lean Winter"))
  tab.click("Start the picture")
  tab.click("Roll up your sleeves")
  wait(1s)
  expect piles(tab) == "100 left, 80 left, 17 left, 14 left" and brightness(tab, (15, 2)) < 40
}

test "a new night begins with the last one still chosen" {
  set_time_limit(2m)
  tab = open_page()
  tab.click(css("b", text: "The Great Cold"))
  for step in ["Start the picture", "Roll up your sleeves"] { tab.click(step) }
  helpers.sleep_through(tab)
  for step in ["Hear the verdict", "A new night"] { tab.click(step) }
  expect tab.texts(css(".evenings [aria-pressed=true] b")) == ["The Great Cold"]
  for step in ["Start the picture", "Roll up your sleeves"] { tab.click(step) }
  expect piles(tab) == "100 left, 180 left, 36 left, 14 left"
}
