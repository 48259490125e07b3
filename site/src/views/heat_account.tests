import test_tabs { BrowserTab, css }
import ../helpers { build_tumbled_fire_under, is_on_screen, open_worksite, sleep_through }
import ../rules/samples

with test_tabs

fn morning_after(drops_at: Str) -> BrowserTab {
  tab = open_worksite()
  tab.type("Damper", drops_at)
  build_tumbled_fire_under(tab, 2)
  sleep_through(tab)
  tab
}

fn caption(tab: BrowserTab) -> Text { tab.texts(css("figcaption"))[0] }

test "each share has its label, its figure and a bar of that length" {
  set_time_limit(2m)
  tab = morning_after("Never")
  expect tab.texts(css(".account li span"))
    == ["Warmed the room", "Went to the rice", "Up the chimney", "Still in the house", "Unburnt"]
  expect tab.texts(css(".account li b")) == ["23%", "13%", "33%", "31%", "0%"]
  expect caption(tab) == "Where the heat went. The fire was down to a tenth at 10:13 pm."

  (gauges, bars) = (tab.bounding_boxes(css(".gauge")), tab.bounding_boxes(css(".gauge div")))
  for i, percent in [23.0, 13.0, 33.0, 31.0] {
    expect (100.0 * bars[i].width / (gauges[i].width - 2.0)).round() == percent
  }
}

test "a fire that never got down to a tenth is given no time" {
  set_time_limit(2m)
  tab = morning_after("10:00 pm")
  expect tab.texts(css(".account li b")) == ["24%", "14%", "12%", "32%", "18%"]
  expect caption(tab) == "Where the heat went."
}

test "with no fuel laid, it says so, and gives no shares and no time" {
  set_time_limit(2m)
  tab = open_worksite()
  tab.type("Damper", "8:15 pm")
  sleep_through(tab)
  expect caption(tab) == "Where the heat went. No fuel was laid."
  expect tab.count(css(".account li")) == 0 and tab.has_text(css(".opinion"), "Nothing caught.")
}

test "the account can be read without scrolling, and covers nothing" {
  set_time_limit(2m)
  tab = open_worksite()
  (drops_at, is_corked) = each(("Never", false), ("10:15 pm", false), ("8:15 pm", true))
  tab.type("Damper", drops_at)
  build_tumbled_fire_under(tab, 2)
  if is_corked { helpers.stroke(tab, "Clay", samples.cork.0, samples.cork.1) }
  sleep_through(tab)
  expect tab.texts(css(".account li b")).has("100%") == is_corked
  for (width, height) in [(1366, 768), (844, 390), (667, 375), (360, 640)] {
    tab.resize(width, height)
    expect not tab.overflows_horizontally(css("html, .account li, .account li > *"))
    parts = tab.bounding_boxes(css("#film, figcaption, .account li > *, .bar"))
    expect parts.size == 18
    for i, part in parts {
      expect is_on_screen(part, width, height) and not parts[..i].any(other => other.overlaps(part))
    }

    expect tab.bounding_boxes(css(".account li > :is(span, b)")).all(words => words.height >= 15.0)
  }
}
