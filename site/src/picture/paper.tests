import test_tabs { css }
import ../helpers { Film, brightness, figures, lay_square_fire, open_worksite, sleep_through }
import ../rules/samples
import ./mornings { Build, Hours, build, open_full_size, x_of }

with test_tabs

test "a bare floor's paper is black by the fire, and pale by the chimney" {
  set_time_limit(2m)
  tab = open_worksite()
  lay_square_fire(tab)
  sleep_through(tab)
  expect brightness(tab, (17, -4)) < 50 and brightness(tab, (48, -8)) > 160
  expect tab.attribute(css("#film"), "aria-label") is some(label) and label.contains("Mount Cinder")
  expect tab.has_text(css(".opinion"), "The floor ran too hot.")
}

// Marks stand on the paper's middle line. This follows the white from one, up or down, until it
// widens into a slip, and says whether there's lettering on that.
fn is_joined_to_name(film: Film, along: Int, step: Int) -> Bool {
  inward = if along < 18 { 1 } else { -1 }
  var y = 337
  while film.shade(x_of(along), y) > 230 {
    if [40, 80].all(across => film.shade(x_of(along) + inward * across, y) > 230) {
      row = List.filled_by(80, across => film.shade(x_of(along) + inward * across, y + 16 * step))
      return 5 < row.count(level => level < 100) < 50
    }

    y += step
  }

  false
}

test "Mount Cinder had cooled by 1 am, so neither it nor its scorch is drawn at that hour" {
  set_time_limit(2m)
  tab = open_full_size()
  film = Film(tab)
  lay_square_fire(tab)
  sleep_through(tab)
  expect figures(tab)[0] == "3 h 33 min"
  expect tab.name_of(css("#film")).contains("Mount Cinder, 140°") and is_joined_to_name(film, 1, -1)
  hours = Hours(film)
  for along in 0..4 {
    expect film.shade(x_of(along), hours.y_at(300)) == film.shade(x_of(35), hours.y_at(20))
  }
}

test "both names of three layers are joined to their marks, below her route" {
  set_time_limit(2m)
  tab = open_full_size()
  film = Film(tab)
  _ = build(tab, :three_layers)
  sleep_through(tab)
  expect tab.attribute(css("#film"), "aria-label")
    == "The toasted paper: The Toasted Hills, 69°; The Pleasant Plains, 39°"
  expect is_joined_to_name(film, 0, -1) and is_joined_to_name(film, 35, 1)
  expect tab.texts(css(".opinion p"))
    == ["The floor was cold at dawn. Drop the damper as the fire dies down."]
}

test "every landmark is joined to its name" {
  set_time_limit(2m)
  tab = open_full_size()
  film = Film(tab)
  tonight = samples.whole_night(build(tab, each(Build.all)))
  sleep_through(tab)
  for landmark in review.landmarks(tonight.hottest) {
    expect [-1, 1].any(step => is_joined_to_name(film, landmark.along, step))
  }
}
