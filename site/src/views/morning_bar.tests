import test_tabs { BoundingBox, BrowserTab, becomes_true, css, wait }
import ../helpers {
  Film, build_slab, figures, lay_square_fire, open_worksite, sleep_through, stroke,
}
import ../picture/mornings { Hours, open_full_size, x_of }
import ../rules/samples

with test_tabs

test "the morning reports the sleep that the same house gives by the rules" {
  set_time_limit(2m)
  expected = samples.whole_night(samples.square_fire_under(4))
  minutes = expected.diary.count(entry => entry.mood == :asleep)

  tab = open_full_size()
  film = Film(tab)
  build_slab(tab, 4)
  lay_square_fire(tab)
  sleep_through(tab)
  expect figures(tab) == ["7 h {minutes - 420} min", "cooked", "Never"]
  expect tab.texts(css("h2")) == ["“Not bad. I shall tell the neighbors I built it.”"]

  // The white line of her sleep passes through her place at 5:30.
  expect film.shade(x_of(expected.diary[570].place), Hours(film).y_at(570)) > 230
}

fn expect_opinion(tab: BrowserTab, sleep: Str, opinion: Str) {
  sleep_through(tab)
  expect figures(tab)[0] == sleep and tab.texts(css("h2")) == ["“{opinion}”"]
  for step in ["Next grandchild", "Roll up your sleeves"] { tab.click(step) }
}

test "her opinion in the morning follows her sleep" {
  set_time_limit(3m)
  tab = open_worksite()
  expect_opinion(tab, "0 min", "I did not sleep. I used the time to think about you.")

  stroke(tab, "Logs", (1, 10), (9, 10))
  stroke(tab, "Needles", (2, 9), (5, 9))
  expect_opinion(tab, "43 min", "I have had longer sneezes.")

  tab.type("Damper", "9:00 pm")
  helpers.lay_tumbled_fire(tab)
  expect_opinion(tab, "3 h 00 min", "Half a night. You may have half a breakfast.")

  helpers.build_tumbled_fire_under(tab, 2)
  expect_opinion(tab, "6 h 46 min", "I have slept worse. There was a war on.")

  tab.type("Damper", "10:15 pm")
  helpers.build_tumbled_fire_under(tab, 2)
  expect_opinion(tab, "8 h 31 min", "Come here. You may have the persimmon I was hiding.")
}

fn is_morning(tab: BrowserTab) -> Bool { tab.count(css(".opinion")) == 1 }

type Press = mouse | finger | enter | space

// The middle of a place in the window, as a point of the bar. A press there lands on whatever is
// there, whether or not that's ready for it.
fn on_bar(tab: BrowserTab, place: BoundingBox) -> (F64, F64) {
  bar = tab.bounding_box(css(".bar"))
  (place.x + place.width / 2.0 - bar.x, place.y + place.height / 2.0 - bar.y)
}

fn begin_press(tab: BrowserTab, press: Press, button: Str) {
  (x, y) = on_bar(tab, tab.bounding_box(button))
  match press {
    :mouse => {
      tab.point_at(css(".bar"), x, y)
      tab.pointer_down()
    }
    :finger => tab.finger_down(css(".bar"), x, y)
    :enter | :space => {
      tab.focus(button)
      tab.key_down(press.name)
    }
  }
}

fn end_press(tab: BrowserTab, press: Press) {
  match press {
    :mouse => tab.pointer_up()
    :finger => tab.finger_up()
    :enter | :space => tab.key_up(press.name)
  }
}

fn press_on(tab: BrowserTab, press: Press, button: Str) {
  begin_press(tab, press, button)
  end_press(tab, press)
}

test "a late tap on Skip to dawn doesn't throw the morning away" {
  set_time_limit(2m)
  tab = helpers.open_on_device(true)
  tab.click("Start the picture")
  tab.resize(667, 375)
  tab.click("Roll up your sleeves")
  tab.click("Light the fire")
  skip = tab.bounding_box("Skip to dawn")
  expect becomes_true(1m, () => is_morning(tab))
  wait(200ms)
  expect tab.bounding_box("Hear the verdict").overlaps(skip)
  (x, y) = on_bar(tab, skip)
  tab.finger_down(css(".bar"), x, y)
  tab.finger_up()
  expect is_morning(tab)
  wait(500ms)
  press_on(tab, :finger, "Next grandchild")
  wait(1.3s)
  expect is_morning(tab)
  tab.tap("Hear the verdict")
  expect tab.texts(css("h2")) == ["“My favorite grandchild is the cat.”"]
}

test "after Skip to dawn, Next grandchild takes a click or Enter only once a second has passed" {
  set_time_limit(2m)
  tab = open_worksite()
  tab.resize(1366, 768)
  tab.click("Light the fire")
  wait(500ms)
  tab.click("Skip to dawn")
  wait(700ms)
  press = each(Press.mouse, :enter)
  press_on(tab, press, "Next grandchild")
  wait(1.3s)
  expect is_morning(tab)
  press_on(tab, press, "Next grandchild")
  expect tab.texts(css("h2")) == ["Enter grandchild no. 2"]
}

test "no press that begins in a morning's first second leaves it, however long it's held" {
  set_time_limit(4m)
  press = each(Press.all)
  tab = helpers.open_contest()
  for (way_in, way_out) in [
    ("Crank faster", "Next grandchild"),
    ("Skip to dawn", "Hear the verdict"),
  ] {
    for step in ["Roll up your sleeves", "Light the fire"] {
      tab.click(step)
      wait(500ms)
    }

    tab.click(way_in)
    expect becomes_true(1m, () => is_morning(tab))
    for pause in [0ms, 600ms, 350ms] {
      wait(pause)
      for button in tab.texts(css("button:not(.pianist)")) {
        press_on(tab, press, button)
        expect is_morning(tab)
      }
    }

    // This one is let go just after the second is over, and the next is then heard at once.
    begin_press(tab, press, way_out)
    wait(100ms)
    if press is :enter | :space { tab.key_repeat(press.name) }
    end_press(tab, press)
    expect is_morning(tab)
    press_on(tab, press, way_out)
    expect not is_morning(tab)
  }

  expect tab.count(css("tbody tr")) == 2
}
