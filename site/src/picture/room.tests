import test_tabs { css }
import ../helpers { Film, open_worksite, sleep_through, stroke, watch_until }
import ../rules/plan { Layout }
import ../rules/samples
import ./mornings { breadth, build, open_full_size, strokes, x_of }

with test_tabs

fn breadth_of_degrees(film: Film, along: Int) -> Int {
  breadth([448, 454].flat_map(y => strokes(film, x_of(along), y, 18)))
}

test "the second morning's floor is lettered with its own degrees, in one figure or two" {
  set_time_limit(2m)
  tab = open_full_size()
  film = Film(tab)
  sleep_through(tab)
  zero = breadth_of_degrees(film, 2)
  expect zero > 6
  tab.click("Next grandchild")
  tab.click("Roll up your sleeves")
  var layout: Layout = build(tab, :bare)
  stroke(tab, "Clay", (13, 1), (28, 1))
  samples.fill(edit layout, :clay, (13, 1), (28, 1))
  tonight = samples.whole_night(layout)
  sleep_through(tab)

  marked = [2, 7, 12, 17, 22, 27, 32]
  has_two_figures = marked.map(along => tonight.house.floor()[along] >= 10)
  expect has_two_figures.has(true) and has_two_figures.has(false)
  expect marked.map(along => breadth_of_degrees(film, along) > zero + 3) == has_two_figures
  expect tab.name_of(css("#film")).contains(", {tonight.hottest.max() else 0}°;")
}

fn pixel_at(place: F64) -> Int { place.floor().to_int() else panic("it's off the picture") }

// The numerals that a hand of the wall clock points at, this far from its middle.
fn numerals(film: Film, reach: F64) -> List<Int> {
  List.filled_by(12, i => i + 1).filter(numeral => {
    angle = tau * F64(numeral) / 12.0
    (x, y) = (895.0 + reach * angle.sin(), 252.0 - reach * angle.cos())
    film.shade(pixel_at(x), pixel_at(y)) < 120
  })
}

// Her "brrr" drifts over the dial now and then, but not at these times.
test "the wall clock tells the time of night" {
  set_time_limit(2m)
  tab = open_worksite()
  tab.click("Light the fire")
  for (time, long_hand, both) in [
    ("8:05", 1, [1, 8]),
    ("9:55", 11, [10, 11]),
    ("1:15", 3, [1, 3]),
  ] {
    watch_until(tab, time)
    expect numerals(Film(tab), 14.5) == [long_hand] and numerals(Film(tab), 9.0) == both
  }
}
