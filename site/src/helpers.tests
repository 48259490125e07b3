// The steps that the page's tests share.
import test_tabs { BoundingBox, BrowserTab, css, open_blank_tab, wait }

// Opens the page at its titles. A touch screen has larger buttons.
pub fn open_on_device(has_touch_screen: Bool, screen: (Int, Int)? = none) -> BrowserTab {
  tab = open_blank_tab()
  if has_touch_screen { tab.add_touch_screen() }
  if screen is some((width, height)) { tab.resize(width, height) }
  tab.visit("/")
  tab.set_frame_rate(4)
  tab
}

// Less motion means no dust or flicker, which would change the pixels that tests read.
pub fn open_page() -> BrowserTab {
  tab = open_on_device(false)
  tab.set_reduced_motion(true)
  tab
}

// Goes on to the card that calls the first builder.
pub fn open_contest() -> BrowserTab {
  tab = open_page()
  tab.click("Start the picture")
  tab
}

pub fn open_worksite() -> BrowserTab {
  tab = open_contest()
  tab.click("Roll up your sleeves")
  tab
}

pub fn call(tab: BrowserTab, name: Str) {
  tab.type("Your name", name)
  tab.click("Roll up your sleeves")
}

// The picture is 1280 pixels wide, whatever its size on the screen. Squares above the floor have
// negative rows. These figures don't come from frame.stet, so that a slip there shows.
fn middle_of(square: (Int, Int)) -> (Int, Int) { (35 + 22 * square.0, 451 + 22 * square.1) }

fn film_scale(tab: BrowserTab) -> F64 { tab.bounding_box(css("#film")).width / 1280.0 }

// The middle of a square, in the screen's pixels from the canvas's corner.
pub fn on_screen(tab: BrowserTab, square: (Int, Int)) -> (F64, F64) {
  ((x, y), scale) = (middle_of(square), film_scale(tab))
  (F64(x) * scale, F64(y) * scale)
}

// Reads the picture's pixels, for as long as the window keeps its size.
pub type Film { tab: BrowserTab, scale: F64 }

pub fn Film.new(tab: BrowserTab) -> Film { Film { tab, scale: film_scale(tab) } }

// This runs from 0 to 255. It aims at the pixel's middle, since its edge can round to a neighbor.
pub fn Film.shade(self, x: Int, y: Int) -> Int {
  @tab.color_at(css("#film"), (F64(x) + 0.5) * @scale, (F64(y) + 0.5) * @scale).r
}

// The shade in the middle of a square.
pub fn brightness(tab: BrowserTab, square: (Int, Int)) -> Int {
  (x, y) = middle_of(square)
  Film(tab).shade(x, y)
}

pub fn point_at(tab: BrowserTab, square: (Int, Int)) {
  (x, y) = on_screen(tab, square)
  tab.point_at(css("#film"), x, y)
}

pub fn stroke(tab: BrowserTab, tool: Str, from: (Int, Int), to: (Int, Int)) {
  tab.click(css(".tools b", text: tool))
  point_at(tab, from)
  tab.pointer_down()
  point_at(tab, to)
  tab.pointer_up()
}

pub fn piles(tab: BrowserTab) -> Text { tab.texts(css(".tools small"))[..4].join(", ") }

// Lays the same fire as `samples.square_fire`.
pub fn lay_square_fire(tab: BrowserTab) {
  for row in [10, 9, 8] { stroke(tab, "Logs", (1, row), (9, row)) }
  stroke(tab, "Needles", (2, 7), (5, 7))
}

// Lays the same fire as `samples.tumbled_fire`.
pub fn lay_tumbled_fire(tab: BrowserTab) {
  for (row, last) in [(10, 9), (9, 10), (8, 8)] { stroke(tab, "Logs", (1, row), (last, row)) }
  stroke(tab, "Needles", (2, 7), (5, 7))
}

// Builds the same floor as `samples.with_slab`. A stroke of stone lays two rows.
pub fn build_slab(tab: BrowserTab, layers: Int) {
  stroke(tab, "Clay", (13, layers + 1), (48, layers + 1))
  for below in 0..layers by 2 {
    stroke(tab, "Stone", (13, layers - below), (48, layers - below))
  }
}

// Builds the same house as `samples.tumbled_fire_under`.
pub fn build_tumbled_fire_under(tab: BrowserTab, layers: Int) {
  build_slab(tab, layers)
  lay_tumbled_fire(tab)
}

pub fn figures(tab: BrowserTab) -> List<Text> { tab.texts(css(".figures dd")) }

// Waves the cards away until the clock's time begins with this text.
pub fn watch_until(tab: BrowserTab, time: Str) {
  while not figures(tab)[0].starts_with(time) {
    if tab.is_visible("Yes, Grandmother") { tab.click("Yes, Grandmother") }
    wait(250ms)
  }
}

pub fn sleep_through(tab: BrowserTab) {
  tab.click("Light the fire")
  wait(500ms)
  tab.click("Skip to dawn")
  wait(1s)
}

pub fn is_on_screen(part: BoundingBox, width: Int, height: Int) -> Bool {
  0.0 <= part.x <= F64(width) - part.width and 0.0 <= part.y <= F64(height) - part.height
}

// The cutaway and the builder's controls, which are `count` in all, show whole and apart.
pub fn expect_worksite_in_view(tab: BrowserTab, count: Int) {
  for (width, height) in [(1366, 768), (1366, 650), (844, 390), (667, 375), (360, 640)] {
    tab.resize(width, height)
    parts = tab.bounding_boxes(css("#film, .bar button, .damper > *, .countdown"))
    expect parts.size == count and tab.bounding_box(css("html")).height <= F64(height)
    expect not tab.overflows_horizontally(css("html, .bar button"))
    for i, part in parts {
      expect is_on_screen(part, width, height)
      expect not parts[..i].any(other => other.overlaps(part))
    }
  }
}
