import test_tabs { css, open_tab }

test "the cutaway shows stone over a dark hollow" with test_tabs {
  tab = open_tab("/")
  expect tab.color_at(css("canvas"), 695, 473).r > 80
  expect tab.color_at(css("canvas"), 695, 649).r < 30
}
