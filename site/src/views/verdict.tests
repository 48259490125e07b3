import test_tabs { BoundingBox, BrowserTab, css, role, wait }
import ../helpers { call, figures, lay_square_fire, open_worksite, piles, sleep_through }

with test_tabs

const headings: List<Text> = ["Place", "Name", "Sleep", "Rice", "Damper", "Floor"]

fn column(tab: BrowserTab, heading: Str) -> List<Text> {
  position = headings.find(heading) else panic("there's no such column")
  tab.texts(css("tbody tr > :nth-child({position + 1})"))
}

test "rivals start afresh, and the one who gives the most sleep wins" {
  set_time_limit(2m)
  tab = open_worksite()
  sleep_through(tab)
  tab.click("Next grandchild")
  call(tab, " Ada 3 ")
  expect tab.texts(css(".tools [aria-pressed=true] b")) == ["Clay"]
  lay_square_fire(tab)
  sleep_through(tab)
  best = figures(tab)[0]
  tab.click("Next grandchild")
  expect tab.has_text(css(".brief"), "The sleep to beat is {best}, from Ada 3.")
  call(tab, "  ")
  expect piles(tab) == "100 left, 150 left, 27 left, 14 left" and tab.texts(role(:timer)) == ["60"]
  sleep_through(tab)
  tab.click("Hear the verdict")

  expect tab.texts(css("h2")) == ["“I have no favorites. It is Ada 3.”"]
  expect tab.texts(css("th")) == headings
  expect column(tab, "Place") == ["1", "2", "2"]
  expect column(tab, "Name") == ["Ada 3", "Sun-hui", "Yeong-ja"]
  expect column(tab, "Sleep") == [best, "0 min", "0 min"]
  expect column(tab, "Rice") == ["cooked", "raw", "raw"]
  expect tab.color_at(css("canvas[aria-label^=Ada]"), 10, 70).r < 60
  expect tab.color_at(css("canvas[aria-label^=Sun]"), 10, 70).r > 150

  // Her travels are above the toast, where Ada's scorch leaves no mark at 1 am.
  expect tab.color_at(css("canvas[aria-label^=Ada]"), 5, 22)
    == tab.color_at(css("canvas[aria-label^=Sun]"), 5, 22)
}

test "with no sleep from anyone the cat wins, and a new night forgets it all" {
  set_time_limit(2m)
  tab = open_worksite()
  sleep_through(tab)
  tab.click("Next grandchild")
  tab.type("Your name", "Second thoughts")
  tab.click("Nobody else? Hear the verdict")
  expect tab.texts(css("h2")) == ["“My favorite grandchild is the cat.”"]
  expect column(tab, "Name") == ["Sun-hui"]
  tab.click("A new night")
  tab.click("Start the picture")
  expect tab.texts(css("h2")) == ["Enter grandchild no. 1"]
}

test "the standings can be had back until the new night is started" {
  set_time_limit(2m)
  tab = open_worksite()
  sleep_through(tab)
  for step in ["Hear the verdict", "A new night", "Back to the verdict"] { tab.click(step) }
  expect column(tab, "Name") == ["Sun-hui"]
}

test "equal fires share the prize" {
  set_time_limit(2m)
  tab = open_worksite()
  lay_square_fire(tab)
  sleep_through(tab)
  tab.click("Hear the verdict")
  tab.click("Another challenger")
  call(tab, "Twin")
  lay_square_fire(tab)
  sleep_through(tab)
  tab.click("Hear the verdict")
  expect tab.texts(css("h2")) == ["“Sun-hui and Twin may share the persimmon.”"]
}

test "a repeated name is numbered, until a new night begins" {
  set_time_limit(2m)
  tab = helpers.open_contest()
  for name in ["Mina", "Mina 2", "Mina", "mina"] {
    call(tab, name)
    if name == "Mina" { lay_square_fire(tab) }
    sleep_through(tab)
    tab.click("Next grandchild")
  }

  tab.click("Nobody else? Hear the verdict")
  expect tab.texts(css("h2")) == ["“Mina and Mina 3 may share the persimmon.”"]
  expect column(tab, "Name") == ["Mina", "Mina 3", "Mina 2", "mina"]
  expect tab.is_visible(role(:img, "Mina 3’s toasted paper"))

  for step in ["A new night", "Start the picture"] { tab.click(step) }
  for (given, shown) in [("Mina", "Mina"), (" Mina ", "Mina 2")] {
    call(tab, given)
    sleep_through(tab)
    expect tab.texts(css("dt"))[0] == "Sleep from {shown}"
    tab.click("Next grandchild")
  }
}

test "a stock name is numbered too, wherever it shows" {
  set_time_limit(2m)
  tab = helpers.open_contest()
  call(tab, "Cheol-su")
  sleep_through(tab)
  tab.click("Next grandchild")
  expect tab.attribute("Your name", "placeholder") == "Cheol-su 2"
  call(tab, "")
  lay_square_fire(tab)
  sleep_through(tab)
  expect tab.texts(css("dt"))[0] == "Sleep from Cheol-su 2"
  tab.click("Next grandchild")
  expect tab.has_text(css(".brief"), "from Cheol-su 2.")
  tab.click("Nobody else? Hear the verdict")
  expect tab.texts(css("h2")) == ["“I have no favorites. It is Cheol-su 2.”"]
}

test "a small paper is whole, on a screen of any size" {
  set_time_limit(2m)
  tab = open_worksite()
  sleep_through(tab)
  tab.click("Hear the verdict")
  expect ["width", "height"].map(side => tab.attribute(css("td canvas"), side))
    == [some("396"), some("205")]
  for (width, height) in [(390, 800), (844, 390), (768, 1024), (1280, 800), (1920, 1080)] {
    tab.resize(width, height)
    (sheet, cell) = (tab.bounding_box(css("td canvas")), tab.bounding_box(css("td:has(canvas)")))
    expect sheet.width > 80.0 and cell.x <= sheet.x and sheet.x + sheet.width <= cell.x + cell.width
  }
}

test "the winner's name can be read in the standings" {
  set_time_limit(2m)
  tab = helpers.open_contest()
  call(tab, "Margaret Hwang")
  lay_square_fire(tab)
  sleep_through(tab)
  tab.click("Hear the verdict")
  expect not tab.overflows_horizontally(css("html, tbody tr > *"))
}

test "the widest name fits wherever it's shown, on a screen of any size" {
  set_time_limit(2m)
  tab = helpers.open_contest()
  call(tab, "W".repeat(16))
  sleep_through(tab)
  tab.click("Next grandchild")

  // Given again, it's wider still by its number.
  call(tab, "W".repeat(16))
  lay_square_fire(tab)
  tab.click("Light the fire")
  wait(500ms)
  for step in ["Skip to dawn", "Next grandchild", "Nobody else? Hear the verdict"] {
    tab.click(step)
    wait(1s)
    for (width, height) in [(320, 640), (390, 800), (844, 390), (768, 1024), (1920, 1080)] {
      tab.resize(width, height)
      expect not tab.overflows_horizontally(css("html, .bar, .title-card, tbody tr > *"))
    }
  }
}

test "a sideways phone shows the paper, large enough to make out her route" {
  set_time_limit(2m)
  tab = open_worksite()
  sleep_through(tab)
  tab.click("Hear the verdict")
  (width, height) = each((844, 390), (667, 375))
  tab.resize(width, height)
  (sheet, shown) = (tab.bounding_box(css("td canvas")), tab.bounding_box(css(".standings")))
  expect sheet.x + sheet.width <= shown.x + shown.width
  expect sheet.width >= 100.0
}

// Every cell has to lie within all that could cut it off, with nothing to scroll sideways.
fn expect_whole_standings(tab: BrowserTab, turns: Int) {
  expect not tab.overflows_horizontally(css("html, :has(> table), .standings, tbody tr > *"))
  (cells, sheets) = (tab.bounding_boxes(css("tbody tr > *")), tab.bounding_boxes(css("td canvas")))
  expect cells.size == 6 * turns and sheets.size == turns
  for outer in tab.bounding_boxes(css("html, .title-card, .standings")) {
    for cell in cells { expect is_within(cell, outer) }
  }

  for turn, sheet in sheets {
    expect sheet.width >= 100.0 and is_within(sheet, cells[6 * turn + 5])

    // The paper is beside its turn's words, which don't run into each other.
    words = cells[6 * turn..6 * turn + 5]
    for i, cell in words {
      expect cell.x + cell.width <= sheet.x and not words[..i].any(other => other.overlaps(cell))
    }

    (top, bottom) = (words[0].y, words[4].y + words[4].height)
    expect top < sheet.y + sheet.height / 2.0 < bottom
  }
}

fn is_within(inner: BoundingBox, outer: BoundingBox) -> Bool {
  outer.x <= inner.x <= outer.x + outer.width - inner.width
    and outer.y <= inner.y <= outer.y + outer.height - inner.height
}

test "the standings are whole on every screen from 360 pixels wide, upright or sideways" {
  set_time_limit(4m)
  tab = helpers.open_contest()
  call(tab, "W".repeat(16))
  tab.type("Damper", "12:45 am")
  lay_square_fire(tab)
  sleep_through(tab)
  tab.click("Next grandchild")
  call(tab, "W".repeat(16))
  sleep_through(tab)
  tab.click("Hear the verdict")
  expect column(tab, "Name") == ["WWWWWWWWWWWWWWWW", "WWWWWWWWWWWWWWWW 2"]

  // These are common screens, and both sides of each size at which the layout changes.
  for width in [360, 575, 577, 667, 767, 768, 769, 844, 1024, 1920] {
    for height in [280, 375, 390, 481, 640, 1080] {
      tab.resize(width, height)
      expect_whole_standings(tab, 2)
      expect width <= 768 or not tab.overflows_horizontally(css("thead *"))
    }
  }
}

test "a damper set by the keyboard beats the same house without one, and the verdict gives both" {
  set_time_limit(4m)
  tab = open_worksite()
  while not tab.is_focused("Damper") { tab.press("tab") }
  for _ in 0..9 { tab.press("down") }
  wait(1.25s)
  expect tab.texts(role(:timer)) == ["59"]
  helpers.build_tumbled_fire_under(tab, 2)
  wait(60s)
  tab.click("Skip to dawn")
  expect figures(tab) == ["8 h 31 min", "cooked", "10:15 pm"]
  expect tab.texts(css(".account li b")) == ["26%", "14%", "16%", "35%", "9%"]

  wait(1s)
  for step in ["Next grandchild", "Roll up your sleeves"] { tab.click(step) }
  expect tab.texts(css("option:checked")) == ["Never"]
  helpers.build_tumbled_fire_under(tab, 2)
  sleep_through(tab)
  tab.click("Hear the verdict")
  expect tab.texts(css("h2")) == ["“I have no favorites. It is Sun-hui.”"]
  for (width, height) in [(844, 390), (360, 640), (667, 375)] {
    tab.resize(width, height)
    expect column(tab, "Sleep") == ["8 h 31 min", "6 h 46 min"]
      and column(tab, "Damper") == ["10:15 pm", "Never"]
    expect_whole_standings(tab, 2)
  }

  // Both turns now fit at the last of those sizes.
  expect tab.bounding_boxes(css("tbody tr > *")).all(cell => helpers.is_on_screen(cell, 667, 375))
}

// A test's `texts` would tidy the spaces in a name, so this looks for it in its paper's label.
fn has_paper(tab: BrowserTab, name: Str) -> Bool {
  tab.count(css("canvas[aria-label='{name}’s toasted paper']")) == 1
}

test "a wide or non-breaking space at a name's end doesn't make it new, and one inside it stays" {
  set_time_limit(3m)
  tab = helpers.open_contest()
  for name in ["Mina", "Mina\u{3000}", "\u{a0}Mina\u{a0}", "Kim\u{3000}Mina"] {
    call(tab, name)
    lay_square_fire(tab)
    sleep_through(tab)
    tab.click("Next grandchild")
  }

  tab.click("Nobody else? Hear the verdict")
  for name in ["Mina", "Mina 2", "Mina 3", "Kim\u{3000}Mina"] { expect has_paper(tab, name) }
  expect column(tab, "Place") == ["1", "1", "1", "1"]
  expect tab.has_text(css("h2"), "“Mina and Mina 2 and Mina 3 and Kim")
}

test "no name begins or ends with any white space that a field can hold" {
  set_time_limit(3m)
  tab = helpers.open_contest()
  for spaces in [
    " \t\u{b}\u{c}\u{85}\u{a0}",
    "\u{1680}\u{2000}\u{2001}\u{2002}\u{2003}\u{2004}",
    "\u{2005}\u{2006}\u{2007}\u{2008}\u{2009}\u{200a}",
    "\u{2028}\u{2029}\u{202f}\u{205f}\u{3000}",
  ] {
    tab.paste("Your name", "{spaces}Jo{spaces}")
    tab.click("Roll up your sleeves")
    sleep_through(tab)
    tab.click("Next grandchild")
  }

  tab.click("Nobody else? Hear the verdict")
  for name in ["Jo", "Jo 2", "Jo 3", "Jo 4"] { expect has_paper(tab, name) }
}

test "seven builders with no names get the stock ones, and her cards come round again" {
  set_time_limit(3m)
  tab = helpers.open_contest()
  var first_cards = List<Text>()
  for _ in 0..7 {
    for step in ["Roll up your sleeves", "Light the fire"] { tab.click(step) }
    wait(1s)
    first_cards.extend(tab.texts(css("blockquote")))
    tab.click("Skip to dawn")
    wait(1s)
    tab.click("Next grandchild")
  }

  tab.click("Nobody else? Hear the verdict")
  expect column(tab, "Name")
    == ["Sun-hui", "Cheol-su", "Yeong-ja", "Man-bok", "Ok-bun", "Dol-soe", "Cousin 7"]
  expect first_cards.size == 7
  expect first_cards[2] == "“Ah. We are saving the wood for someone important.”"
  for turn in [3, 6] {
    expect first_cards[turn] == "“In my day, we set fire to the fire.”"
  }
}

test "the standings sort by the damper's time of night, and each turn keeps its place" {
  set_time_limit(3m)
  tab = helpers.open_page()
  tab.resize(1366, 768)
  tab.click("Start the picture")
  for (name, drops_at) in [
    ("Mina", "Never"), ("Joon", "12:45 am"), ("Ara", "10:15 pm"), ("Bo", "9:00 pm"),
  ] {
    call(tab, name)
    if drops_at != "Never" { tab.type("Damper", drops_at) }
    helpers.lay_tumbled_fire(tab)
    sleep_through(tab)
    tab.click("Next grandchild")
  }

  tab.click("Nobody else? Hear the verdict")
  expect column(tab, "Name") == ["Ara", "Joon", "Mina", "Bo"]
  expect column(tab, "Sleep") == ["4 h 17 min", "3 h 36 min", "3 h 33 min", "3 h 00 min"]
  tab.click(role(:button, "Damper"))
  expect column(tab, "Damper") == ["9:00 pm", "10:15 pm", "12:45 am", "Never"]
  expect column(tab, "Place") == ["4", "1", "2", "3"]
}

test "a name that's only white space gives way to the stock one" {
  set_time_limit(2m)
  tab = helpers.open_contest()
  for (given, shown) in [("\u{3000}", "Sun-hui"), ("\u{a0}", "Cheol-su"), ("\u{85}", "Yeong-ja")] {
    tab.paste("Your name", given)
    expect tab.value("Your name") == given
    tab.click("Roll up your sleeves")
    sleep_through(tab)
    expect tab.texts(css("dt"))[0] == "Sleep from {shown}"
    tab.click("Next grandchild")
  }
}
