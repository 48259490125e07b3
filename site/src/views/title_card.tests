import test_tabs { css, wait }
import ../helpers { figures, open_worksite }

with test_tabs

test "a card stops the night until it has been read, or answered" {
  set_time_limit(2m)
  tab = open_worksite()
  tab.click("Light the fire")
  wait(3s)
  expect tab.texts(css("blockquote")) == ["“In my day, we set fire to the fire.”"]
  expect figures(tab)[0] == "8:20 pm"
  wait(1s)
  expect tab.count(css("blockquote")) == 0 and figures(tab)[0] == "8:25 pm"
  wait(5s)
  tab.click("Yes, Grandmother")
  wait(250ms)
  expect tab.count(css("blockquote")) == 0 and figures(tab)[0] == "10:05 pm"
}

test "the next grandchild hears different words, at the usual speed" {
  set_time_limit(2m)
  tab = open_worksite()
  tab.click("Light the fire")
  wait(1s)
  for step in ["Crank faster", "Skip to dawn"] { tab.click(step) }
  wait(1s)
  for step in ["Next grandchild", "Roll up your sleeves", "Light the fire"] { tab.click(step) }
  wait(500ms)
  expect figures(tab)[0] == "8:10 pm"
  wait(500ms)
  expect tab.texts(css("blockquote"))
    == ["“Pine needles, child. In the hearth. It is not a riddle.”"]
}
