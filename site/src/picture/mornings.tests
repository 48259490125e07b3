// How the tests build a morning, and find their way round its picture.
import test_tabs { BrowserTab, css }
import ../helpers { Film, build_slab, lay_square_fire, open_worksite, stroke }
import ../rules/plan { Layout }
import ../rules/samples

// Here one of the picture's pixels is one of the screen's.
pub fn open_full_size() -> BrowserTab {
  tab = open_worksite()
  tab.resize(1296, 900)
  expect tab.bounding_box(css("#film")).width == 1280.0
  tab
}

pub fn x_of(along: Int) -> Int { 321 + 22 * along }

// The heights of the first and last hours, read off their ticks as a builder would.
pub type Hours { dusk: Int, dawn: Int }

pub fn Hours.new(film: Film) -> Hours {
  ticks = List.filled_by(435, y => y).filter(y => film.shade(1109, y) > 100)
  Hours { dusk: ticks[0], dawn: ticks[ticks.size - 1] }
}

pub fn Hours.y_at(self, minute: Int) -> Int { @dusk + ((@dawn - @dusk) * minute + 300) / 600 }

// Between them these have frost, scorches, both landmarks, and sleep that's whole and broken.
pub type Build = empty | bare | three_layers | hungry

// Builds a house on the page, and returns the same one for the rules.
pub fn build(tab: BrowserTab, kind: Build) -> Layout {
  if kind == :empty { return plan.shell }
  lay_square_fire(tab)
  if kind == :bare { return samples.square_fire() }
  build_slab(tab, 3)
  var layout: Layout = samples.square_fire_under(3)
  if kind == :hungry {
    stroke(tab, "Clay", samples.pot_shield.0, samples.pot_shield.1)
    layout = samples.with_pot_shield(layout)
  }

  layout
}

// The claims on the lettering stop at `ink.write`. These two look at what it leaves on the canvas,
// in ways that don't depend on the machine's fonts.

// How far from x each pixel of pale lettering is, along one line of the picture.
pub fn strokes(film: Film, x: Int, y: Int, reach: Int) -> List<Int> {
  List.filled_by(2 * reach, i => i - reach).filter(across => film.shade(x + across, y) > 150)
}

pub fn breadth(found: [Int]) -> Int { (found.max() else 0) - (found.min() else 0) }
