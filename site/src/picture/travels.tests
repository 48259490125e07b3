import test_tabs { css }
import ../helpers { Film, figures, sleep_through, stroke }
import ../rules/plan
import ../rules/samples
import ./mornings { Build, Hours, breadth, build, open_full_size, strokes, x_of }

with test_tabs

test "all that's drawn beside the hours is where she was then, and whether she slept" {
  set_time_limit(2m)
  tab = open_full_size()
  film = Film(tab)
  tonight = samples.whole_night(build(tab, each(Build.all)))
  sleep_through(tab)
  hours = Hours(film)
  blank = film.shade(x_of(35), hours.y_at(20))
  for minute in 22..590 by 15 {
    (y, now) = (hours.y_at(minute), tonight.diary[minute])

    // Her line is as thick as some twenty minutes, and a pixel is as tall as three or four.
    nearby = tonight.diary[minute - 12..=minute + 12]
    for along in 0..plan.floor_width {
      if nearby.any(entry => entry.place == along) { continue }
      expect (film.shade(x_of(along), y) - blank).abs() < 20
    }

    is_asleep = now.mood == :asleep
    if tonight.diary[minute - 5..=minute + 5].all(entry => (entry.mood == :asleep) == is_asleep) {
      expect (film.shade(x_of(now.place), y) > 230) == is_asleep
    }
  }
}

test "each tick has a different hour beside it, and ten and twelve o'clock are the longest" {
  set_time_limit(2m)
  tab = open_full_size()
  film = Film(tab)
  sleep_through(tab)
  hours = Hours(film)
  times = List.filled_by(6, tick => strokes(film, 1164, hours.y_at(120 * tick) + 2, 48))
  expect Set.of(times).size == 6
  for short in [0, 3, 4, 5] {
    expect 40 < breadth(times[short]) < min(breadth(times[1]), breadth(times[2]))
  }
}

type Line = solid | dotted | absent

// Tells a line by the shades along it.
fn line_of(shades: [Int]) -> Line {
  if shades.all(level => level > 230) { return :solid }
  edges = List.filled_by(shades.size - 1, i => (shades[i] > 100) != (shades[i + 1] > 100))
  if edges.count(is_edge => is_edge) >= 3 { :dotted } else { :absent }
}

// Finds this line in the key, and reads the word beside it. Of the two words, only "asleep" has a
// letter with a tail.
fn word_beside(film: Film, wanted: Line) -> Text {
  rows = List.filled_by(60, i => 65 + i).filter(y => {
    line_of(List.filled_by(15, across => film.shade(80 + across, y))) == wanted
  })

  expect not rows.is_empty()
  middle = rows[rows.size / 2]
  expect breadth(strokes(film, 172, middle + 2, 45)) > 35
  if strokes(film, 172, middle + 8, 45).is_empty() { "awake" } else { "asleep" }
}

test "the key reads her route rightly, as awake at 8 pm and asleep at 6 am" {
  set_time_limit(2m)
  tab = open_full_size()
  film = Film(tab)
  helpers.build_tumbled_fire_under(tab, 2)
  stroke(tab, "Stone", (8, 7), (9, 8))
  sleep_through(tab)
  expect figures(tab)[0] == "8 h 40 min"
  expect tab.texts(css(".opinion p"))[0].starts_with("She lay awake until the heat arrived.")

  tonight = samples.whole_night(samples.with_slab(samples.late_cave_in(), 2))
  hours = Hours(film)
  for (from, drawn, word) in [(0, Line.dotted, "awake"), (548, Line.solid, "asleep")] {
    route = List.filled_by(50, i => {
      film.shade(x_of(tonight.diary[from + i].place), hours.y_at(from + i))
    })

    expect line_of(route) == drawn and word_beside(film, drawn) == word
  }
}
