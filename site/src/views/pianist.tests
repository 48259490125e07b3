import test_tabs { wait }
import ../helpers { open_page }
import ../rules/evening { Evening }
import ../rules/worksite { Worksite }

test "the pianist speeds up as the minute runs out" {
  var site = Worksite(Evening.first_frost.supplies())
  expect beat_for(:building(site)) == 210ms
  site.spend(54_000)
  expect beat_for(:building(site)) == 120ms
}

test "the piano is off until it's asked for, and gets through the whole tune" with test_tabs {
  set_time_limit(2m)
  tab = open_page()
  tab.click("Start the picture")
  expect tab.attribute("Piano", "aria-pressed") == "false"
  tab.click("Piano")
  wait(25s)
  expect tab.attribute("Piano", "aria-pressed") == "true"
}
