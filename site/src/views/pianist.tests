import test_tabs { BoundingBox, BrowserTab, css, wait }
import ../helpers { open_contest, open_on_device, stroke }
import ../rules/evening { Evening }
import ../rules/worksite { Worksite }

test "the pianist speeds up as the minute runs out" {
  var site = Worksite(Evening.first_frost.supplies())
  expect beat_for(:building(site)) == 210ms
  site.spend(54_000)
  expect beat_for(:building(site)) == 120ms
}

test "the piano is off until it's asked for, and gets through the whole tune" with test_tabs {
  set_time_limit(2m)
  tab = open_contest()
  expect tab.attribute("Piano", "aria-pressed") == "false"
  tab.click("Piano")
  wait(25s)
  expect tab.attribute("Piano", "aria-pressed") == "true"
}

test "the piano covers none of the morning's hours, and none of its words" with test_tabs {
  set_time_limit(3m)
  tab = open_on_device(each(false, true))
  tab.click("Start the picture")
  tab.click("Roll up your sleeves")
  helpers.build_tumbled_fire_under(tab, 2)
  helpers.sleep_through(tab)

  // The last two are just large enough for the piano to stay on the picture.
  sizes = [(1366, 768), (844, 390), (667, 375), (360, 640), (768, 1024), (897, 900), (1366, 657)]
  for (width, height) in sizes {
    tab.resize(width, height)
    (piano, film) = (tab.bounding_box("Piano"), tab.bounding_box(css("#film")))
    scale = film.width / 1280.0
    hours = BoundingBox {
      x: film.x + 1102.0 * scale,
      y: film.y + 22.0 * scale,
      width: 110.0 * scale,
      height: 204.0 * scale,
    }

    expect helpers.is_on_screen(piano, width, height) and not piano.overlaps(hours)
    parts = tab.bounding_boxes(css(".account, .opinion > *, .figures div, .bar button"))
    expect parts.size == 8 and not parts.any(part => part.overlaps(piano))
  }

  tab.resize(360, 640)
  tab.tap("Piano")
  expect tab.attribute("Piano", "aria-pressed") == "true"
}

const screens = [(360, 640), (390, 844), (667, 375), (844, 390), (1366, 768)]

test "the piano is clear of the opening's title and of a beginner's advice" with test_tabs {
  set_time_limit(3m)
  (width, height) = each(screens)
  tab = open_on_device(true, screen: (width, height))
  title = tab.bounding_box(css(".marquee"))
  expect helpers.is_on_screen(title, width, height)
    and not tab.overflows_horizontally(css(".marquee"))
  expect not title.overlaps(tab.bounding_box("Piano"))

  for step in ["Start the picture", "Roll up your sleeves"] { tab.click(step) }
  for (from, to, words, is_playing) in [
    ((13, 3), (48, 3), "Take stone, and pile it on the shelf, right up to the floor.", true),
    ((30, 10), (30, 1), "The flue is blocked!", false),
  ] {
    stroke(tab, "Clay", from, to)
    expect tab.has_text(css(".advice"), words)
    expect not tab.bounding_box(css(".advice")).overlaps(tab.bounding_box("Piano"))
    tab.tap("Piano")
    expect tab.attribute("Piano", "aria-pressed") == "{is_playing}"
  }
}

// This is everything but the piano, the pictures, the boxes that only lay things out, and a closed
// select's options.
const lettered = css("main :not(.pianist, div, section, canvas, svg, svg *, option)")

fn expect_piano_clear(tab: BrowserTab) {
  for (width, height) in screens {
    tab.resize(width, height)
    piano = tab.bounding_box("Piano")
    expect not tab.bounding_boxes(lettered).any(part => part.overlaps(piano))
    was_playing = tab.attribute("Piano", "aria-pressed")
    tab.click("Piano")
    expect tab.attribute("Piano", "aria-pressed") != was_playing
  }
}

test "in every scene, the piano covers no words and can be pressed" with test_tabs {
  set_time_limit(6m)
  tab = open_on_device(each(false, true))
  expect_piano_clear(tab)
  tab.click("Start the picture")

  // Two builders tie under the widest names, which makes the verdict's heading fill its lines.
  for _ in 0..2 {
    helpers.call(tab, "W".repeat(16))
    helpers.lay_square_fire(tab)
    helpers.sleep_through(tab)
    expect_piano_clear(tab)
    tab.click("Next grandchild")
  }

  // The third blocks the flue, and so gets the longest advice, and the longest of her remarks.
  expect_piano_clear(tab)
  helpers.call(tab, "Mina")
  expect_piano_clear(tab)
  helpers.lay_square_fire(tab)
  stroke(tab, "Clay", (30, 10), (30, 1))
  expect_piano_clear(tab)
  tab.click("Light the fire")
  expect_piano_clear(tab)
  wait(2s)
  expect_piano_clear(tab)
  expect tab.has_text(css("blockquote"), "Not a wisp from the chimney.")
  tab.click("Skip to dawn")
  wait(1s)
  for step in ["Hear the verdict", "A new night", "Start the picture"] {
    expect_piano_clear(tab)
    tab.click(step)
  }

  expect_piano_clear(tab)
  helpers.call(tab, "Joon")
  expect tab.count(css(".last-house")) == 1
  expect_piano_clear(tab)
}
