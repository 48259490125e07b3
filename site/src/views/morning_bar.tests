import test_tabs { BoundingBox, BrowserTab, becomes_true, css, wait }
import ../helpers {
  Film, brightness, build_slab, figures, lay_square_fire, open_worksite, sleep_through, stroke,
}
import ../rules/plan { Layout }
import ../rules/samples

with test_tabs

test "the morning reports the sleep that the same house gives by the rules" {
  set_time_limit(2m)
  expected = samples.whole_night(samples.square_fire_under(4))
  minutes = expected.diary.count(entry => entry.mood == :asleep)

  tab = open_full_size()
  film = Film(tab)
  build_slab(tab, 4)
  lay_square_fire(tab)
  sleep_through(tab)
  expect figures(tab) == ["7 h {minutes - 420} min", "cooked", "Never"]
  expect tab.texts(css("h2")) == ["“Not bad. I shall tell the neighbors I built it.”"]

  // The white line of her sleep passes through her place at 5:30.
  expect film.shade(x_of(expected.diary[570].place), Hours(film).y_at(570)) > 230
}

fn expect_opinion(tab: BrowserTab, sleep: Str, opinion: Str) {
  sleep_through(tab)
  expect figures(tab)[0] == sleep and tab.texts(css("h2")) == ["“{opinion}”"]
  for step in ["Next grandchild", "Roll up your sleeves"] { tab.click(step) }
}

test "her opinion in the morning follows her sleep" {
  set_time_limit(3m)
  tab = open_worksite()
  expect_opinion(tab, "0 min", "I did not sleep. I used the time to think about you.")

  stroke(tab, "Logs", (1, 10), (9, 10))
  stroke(tab, "Needles", (2, 9), (5, 9))
  expect_opinion(tab, "43 min", "I have had longer sneezes.")

  tab.type("Damper", "9:00 pm")
  helpers.lay_tumbled_fire(tab)
  expect_opinion(tab, "3 h 00 min", "Half a night. You may have half a breakfast.")

  helpers.build_tumbled_fire_under(tab, 2)
  expect_opinion(tab, "6 h 46 min", "I have slept worse. There was a war on.")

  tab.type("Damper", "10:15 pm")
  helpers.build_tumbled_fire_under(tab, 2)
  expect_opinion(tab, "8 h 31 min", "Come here. You may have the persimmon I was hiding.")
}

test "a bare floor's paper is black by the fire, and pale by the chimney" {
  set_time_limit(2m)
  tab = open_worksite()
  lay_square_fire(tab)
  sleep_through(tab)
  expect brightness(tab, (17, -4)) < 50 and brightness(tab, (48, -8)) > 160
  expect tab.attribute(css("#film"), "aria-label") is some(label) and label.contains("Mount Cinder")
  expect tab.has_text(css(".opinion"), "The floor ran too hot.")
}

// Here one of the picture's pixels is one of the screen's.
fn open_full_size() -> BrowserTab {
  tab = open_worksite()
  tab.resize(1296, 900)
  expect tab.bounding_box(css("#film")).width == 1280.0
  tab
}

fn x_of(along: Int) -> Int { 321 + 22 * along }

// The heights of the first and last hours, read off their ticks as a builder would.
type Hours { dusk: Int, dawn: Int }

fn Hours.new(film: Film) -> Hours {
  ticks = List.filled_by(435, y => y).filter(y => film.shade(1109, y) > 100)
  Hours { dusk: ticks[0], dawn: ticks[ticks.size - 1] }
}

fn Hours.y_at(self, minute: Int) -> Int { @dusk + ((@dawn - @dusk) * minute + 300) / 600 }

test "Mount Cinder had cooled by 1 am, so neither it nor its scorch is drawn at that hour" {
  set_time_limit(2m)
  tab = open_full_size()
  film = Film(tab)
  lay_square_fire(tab)
  sleep_through(tab)
  expect figures(tab)[0] == "3 h 33 min"
  expect tab.name_of(css("#film")).contains("Mount Cinder, 140°") and is_joined_to_name(film, 1, -1)
  hours = Hours(film)
  for along in 0..4 {
    expect film.shade(x_of(along), hours.y_at(300)) == film.shade(x_of(35), hours.y_at(20))
  }
}

// Between them these have frost, scorches, both landmarks, and sleep that's whole and broken.
type Build = empty | bare | three_layers | hungry

// Builds a house on the page, and returns the same one for the rules.
fn build(tab: BrowserTab, kind: Build) -> Layout {
  if kind == :empty { return plan.shell }
  lay_square_fire(tab)
  if kind == :bare { return samples.square_fire() }
  build_slab(tab, 3)
  var layout: Layout = samples.square_fire_under(3)
  if kind == :hungry {
    stroke(tab, "Clay", samples.pot_shield.0, samples.pot_shield.1)
    layout = samples.with_pot_shield(layout)
  }

  layout
}

test "all that's drawn beside the hours is where she was then, and whether she slept" {
  set_time_limit(2m)
  tab = open_full_size()
  film = Film(tab)
  tonight = samples.whole_night(build(tab, each(Build.all)))
  sleep_through(tab)
  hours = Hours(film)
  blank = film.shade(x_of(35), hours.y_at(20))
  for minute in 22..590 by 15 {
    (y, now) = (hours.y_at(minute), tonight.diary[minute])

    // Her line is as thick as some twenty minutes, and a pixel is as tall as three or four.
    nearby = tonight.diary[minute - 12..=minute + 12]
    for along in 0..plan.floor_width {
      if nearby.any(entry => entry.place == along) { continue }
      expect (film.shade(x_of(along), y) - blank).abs() < 20
    }

    is_asleep = now.mood == :asleep
    if tonight.diary[minute - 5..=minute + 5].all(entry => (entry.mood == :asleep) == is_asleep) {
      expect (film.shade(x_of(now.place), y) > 230) == is_asleep
    }
  }
}

// Marks stand on the paper's middle line. This follows the white from one, up or down, until it
// widens into a slip, and says whether there's lettering on that.
fn is_joined_to_name(film: Film, along: Int, step: Int) -> Bool {
  inward = if along < 18 { 1 } else { -1 }
  var y = 337
  while film.shade(x_of(along), y) > 230 {
    if [40, 80].all(across => film.shade(x_of(along) + inward * across, y) > 230) {
      row = List.filled_by(80, across => film.shade(x_of(along) + inward * across, y + 16 * step))
      return 5 < row.count(level => level < 100) < 50
    }

    y += step
  }

  false
}

test "both names of three layers are joined to their marks, below her route" {
  set_time_limit(2m)
  tab = open_full_size()
  film = Film(tab)
  _ = build(tab, :three_layers)
  sleep_through(tab)
  expect tab.attribute(css("#film"), "aria-label")
    == "The toasted paper: The Toasted Hills, 69°; The Pleasant Plains, 39°"
  expect is_joined_to_name(film, 0, -1) and is_joined_to_name(film, 35, 1)
  expect tab.texts(css(".opinion p"))
    == ["The floor was cold at dawn. Drop the damper as the fire dies down."]
}

test "every landmark is joined to its name" {
  set_time_limit(2m)
  tab = open_full_size()
  film = Film(tab)
  tonight = samples.whole_night(build(tab, each(Build.all)))
  sleep_through(tab)
  for landmark in review.landmarks(tonight.hottest) {
    expect [-1, 1].any(step => is_joined_to_name(film, landmark.along, step))
  }
}

// The claims on the lettering stop at `ink.write`. The tests below look at what it leaves on the
// canvas, in ways that don't depend on the machine's fonts.

// How far from x each pixel of pale lettering is, along one line of the picture.
fn strokes(film: Film, x: Int, y: Int, reach: Int) -> List<Int> {
  List.filled_by(2 * reach, i => i - reach).filter(across => film.shade(x + across, y) > 150)
}

fn breadth(found: [Int]) -> Int { (found.max() else 0) - (found.min() else 0) }

test "each tick has a different hour beside it, and ten and twelve o'clock are the longest" {
  set_time_limit(2m)
  tab = open_full_size()
  film = Film(tab)
  sleep_through(tab)
  hours = Hours(film)
  times = List.filled_by(6, tick => strokes(film, 1164, hours.y_at(120 * tick) + 2, 48))
  expect Set.of(times).size == 6
  for short in [0, 3, 4, 5] {
    expect 40 < breadth(times[short]) < min(breadth(times[1]), breadth(times[2]))
  }
}

type Line = solid | dotted | absent

// Tells a line by the shades along it.
fn line_of(shades: [Int]) -> Line {
  if shades.all(level => level > 230) { return :solid }
  edges = List.filled_by(shades.size - 1, i => (shades[i] > 100) != (shades[i + 1] > 100))
  if edges.count(is_edge => is_edge) >= 3 { :dotted } else { :absent }
}

// Finds this line in the key, and reads the word beside it. Of the two words, only "asleep" has a
// letter with a tail.
fn word_beside(film: Film, wanted: Line) -> Text {
  rows = List.filled_by(60, i => 65 + i).filter(y => {
    line_of(List.filled_by(15, across => film.shade(80 + across, y))) == wanted
  })

  expect not rows.is_empty()
  middle = rows[rows.size / 2]
  expect breadth(strokes(film, 172, middle + 2, 45)) > 35
  if strokes(film, 172, middle + 8, 45).is_empty() { "awake" } else { "asleep" }
}

test "the key reads her route rightly, as awake at 8 pm and asleep at 6 am" {
  set_time_limit(2m)
  tab = open_full_size()
  film = Film(tab)
  helpers.build_tumbled_fire_under(tab, 2)
  stroke(tab, "Stone", (8, 7), (9, 8))
  sleep_through(tab)
  expect figures(tab)[0] == "8 h 40 min"
  expect tab.texts(css(".opinion p"))[0].starts_with("She lay awake until the heat arrived.")

  tonight = samples.whole_night(samples.with_slab(samples.late_cave_in(), 2))
  hours = Hours(film)
  for (from, drawn, word) in [(0, Line.dotted, "awake"), (548, Line.solid, "asleep")] {
    route = List.filled_by(50, i => {
      film.shade(x_of(tonight.diary[from + i].place), hours.y_at(from + i))
    })

    expect line_of(route) == drawn and word_beside(film, drawn) == word
  }
}

test "the second morning's floor is lettered with its own degrees, in one figure or two" {
  set_time_limit(2m)
  tab = open_full_size()
  film = Film(tab)
  sleep_through(tab)
  zero = breadth_of_degrees(film, 2)
  expect zero > 6
  tab.click("Next grandchild")
  tab.click("Roll up your sleeves")
  var layout: Layout = build(tab, :bare)
  stroke(tab, "Clay", (13, 1), (28, 1))
  samples.fill(edit layout, :clay, (13, 1), (28, 1))
  tonight = samples.whole_night(layout)
  sleep_through(tab)

  marked = [2, 7, 12, 17, 22, 27, 32]
  has_two_figures = marked.map(along => tonight.house.floor()[along] >= 10)
  expect has_two_figures.has(true) and has_two_figures.has(false)
  expect marked.map(along => breadth_of_degrees(film, along) > zero + 3) == has_two_figures
  expect tab.name_of(css("#film")).contains(", {tonight.hottest.max() else 0}°;")
}

fn breadth_of_degrees(film: Film, along: Int) -> Int {
  breadth([448, 454].flat_map(y => strokes(film, x_of(along), y, 18)))
}

fn is_morning(tab: BrowserTab) -> Bool { tab.count(css(".opinion")) == 1 }

type Press = mouse | finger | enter | space

// The middle of a place in the window, as a point of the bar. A press there lands on whatever is
// there, whether or not that's ready for it.
fn on_bar(tab: BrowserTab, place: BoundingBox) -> (F64, F64) {
  bar = tab.bounding_box(css(".bar"))
  (place.x + place.width / 2.0 - bar.x, place.y + place.height / 2.0 - bar.y)
}

fn begin_press(tab: BrowserTab, press: Press, button: Str) {
  (x, y) = on_bar(tab, tab.bounding_box(button))
  match press {
    :mouse => {
      tab.point_at(css(".bar"), x, y)
      tab.pointer_down()
    }
    :finger => tab.finger_down(css(".bar"), x, y)
    :enter | :space => {
      tab.focus(button)
      tab.key_down(press.name)
    }
  }
}

fn end_press(tab: BrowserTab, press: Press) {
  match press {
    :mouse => tab.pointer_up()
    :finger => tab.finger_up()
    :enter | :space => tab.key_up(press.name)
  }
}

fn press_on(tab: BrowserTab, press: Press, button: Str) {
  begin_press(tab, press, button)
  end_press(tab, press)
}

test "a late tap on Skip to dawn doesn't throw the morning away" {
  set_time_limit(2m)
  tab = helpers.open_on_device(true)
  tab.click("Start the picture")
  tab.resize(667, 375)
  tab.click("Roll up your sleeves")
  tab.click("Light the fire")
  skip = tab.bounding_box("Skip to dawn")
  expect becomes_true(1m, () => is_morning(tab))
  wait(200ms)
  expect tab.bounding_box("Hear the verdict").overlaps(skip)
  (x, y) = on_bar(tab, skip)
  tab.finger_down(css(".bar"), x, y)
  tab.finger_up()
  expect is_morning(tab)
  wait(500ms)
  press_on(tab, :finger, "Next grandchild")
  wait(1.3s)
  expect is_morning(tab)
  tab.tap("Hear the verdict")
  expect tab.texts(css("h2")) == ["“My favorite grandchild is the cat.”"]
}

test "after Skip to dawn, Next grandchild takes a click or Enter only once a second has passed" {
  set_time_limit(2m)
  tab = open_worksite()
  tab.resize(1366, 768)
  tab.click("Light the fire")
  wait(500ms)
  tab.click("Skip to dawn")
  wait(700ms)
  press = each(Press.mouse, :enter)
  press_on(tab, press, "Next grandchild")
  wait(1.3s)
  expect is_morning(tab)
  press_on(tab, press, "Next grandchild")
  expect tab.texts(css("h2")) == ["Enter grandchild no. 2"]
}

test "no press that begins in a morning's first second leaves it, however long it's held" {
  set_time_limit(4m)
  press = each(Press.all)
  tab = helpers.open_contest()
  for (way_in, way_out) in [
    ("Crank faster", "Next grandchild"),
    ("Skip to dawn", "Hear the verdict"),
  ] {
    for step in ["Roll up your sleeves", "Light the fire"] {
      tab.click(step)
      wait(500ms)
    }

    tab.click(way_in)
    expect becomes_true(1m, () => is_morning(tab))
    for pause in [0ms, 600ms, 350ms] {
      wait(pause)
      for button in tab.texts(css("button:not(.pianist)")) {
        press_on(tab, press, button)
        expect is_morning(tab)
      }
    }

    // This one is let go just after the second is over, and the next is then heard at once.
    begin_press(tab, press, way_out)
    wait(100ms)
    if press is :enter | :space { tab.key_repeat(press.name) }
    end_press(tab, press)
    expect is_morning(tab)
    press_on(tab, press, way_out)
    expect not is_morning(tab)
  }

  expect tab.count(css("tbody tr")) == 2
}
