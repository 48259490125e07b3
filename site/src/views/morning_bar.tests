import test_tabs { css }
import ../helpers { brightness, build_slab, figures, lay_fire, open_worksite, sleep_through }
import ../rules/night { Night }
import ../rules/samples

with test_tabs

test "the morning reports the sleep that the same house gives by the rules" {
  set_time_limit(2m)
  var expected = Night(:first_frost, samples.slab(4))
  while not expected.is_over() { expected.pass_minute() }
  minutes = expected.diary.count(entry => entry.mood == :asleep)

  tab = open_worksite()
  build_slab(tab)
  lay_fire(tab)
  sleep_through(tab)
  expect figures(tab) == ["7 h {minutes - 420} min", "cooked"]
  expect tab.texts(css("h2")) == ["“Not bad. I shall tell the neighbors I built it.”"]

  // The white line of her sleep passes through her place at 5:30.
  expect brightness(tab, (13 + expected.diary[570].place, -3)) > 230
}

test "a bare floor's paper is black by the fire, and pale by the chimney" {
  set_time_limit(2m)
  tab = open_worksite()
  lay_fire(tab)
  sleep_through(tab)
  expect brightness(tab, (17, -9)) < 50 and brightness(tab, (48, -14)) > 160
  expect tab.attribute(css("#film"), "aria-label") is some(label) and label.contains("Mount Cinder")
  expect tab.has_text(css(".opinion"), "The floor ran too hot.")
}
