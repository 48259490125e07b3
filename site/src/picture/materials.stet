// What the builder has put under the floor and in the hearth. Whatever is hot glows white.
import browser
import ../rules/fire
import ../rules/grid { Spot }
import ../rules/house { House }
import ../rules/plan { Layout }
import ./frame { x_of, y_of }
import ./ink { Pen, dot, line, wobble }

const stone_outlines: List<Text> = [
  "M-11 -7l5 -4h13l4 5v12l-5 5h-13l-4 -4z",
  "M-12 -5l3 -5l17 -1l4 7l-1 11l-6 4l-14 -1z",
  "M-11 -9l14 -2l8 4l1 14l-5 4l-14 -1l-5 -6z",
]

// Before the fire is lit there's no house, and everything is cold and whole.
pub fn draw(pen: Pen, layout: Layout, house: read House?) {
  for spot in grid.spots.filter(spot => layout[spot] == :clay) {
    draw_clay(pen, spot, glow(house, spot))
  }

  for spot in grid.spots {
    match layout[spot] {
      :stone => draw_stone(pen, spot, glow(house, spot))
      :log => draw_log(pen, spot, house)
      :needles => draw_needles(pen, spot)
      else => {}
    }
  }
}

// This runs from 0 for cold to nearly 1 for very hot.
fn glow(house: read House?, spot: Spot) -> F64 {
  degrees = house?.degrees_at(spot) else 0
  1.0 - (F64(-degrees) / 70.0).exp()
}

fn draw_stone(pen: Pen, spot: Spot, heat: F64) {
  ink.placed(pen, x_of(spot), y_of(spot), 0.3 * wobble(spot) - 0.15, () => {
    outline = stone_outlines[(3.0 * wobble(spot + 5)).to_int_clamped(0, 2)]
    ink.shape(pen, outline, 0.36 + 0.07 * wobble(spot + 9) + 0.62 * heat)
  })
}

fn draw_clay(pen: Pen, spot: Spot, heat: F64) {
  (x, y) = (x_of(spot), y_of(spot))
  tone = 0.3 + 0.5 * heat
  dot(pen, x, y, 14.5 + 2.0 * wobble(spot), tone)

  // Each daub has a thumbprint.
  line(pen, "M{x - 7.0} {y - 3.0 + 6.0 * wobble(spot)}q5 6 10 0", 1.5, tone: tone - 0.15)
}

fn draw_log(pen: Pen, spot: Spot, house: read House?) {
  (x, y) = (x_of(spot), y_of(spot))
  whole = fire.heat_held_by(:log)
  left = F64(if house is some(lit) { lit.fire.unburnt[spot] } else { whole }) / F64(whole)
  radius = 5.0 + 6.5 * left
  is_charred = left < 1.0
  dot(pen, x, y, radius, if is_charred { ink.white } else { 0.3 })
  dot(pen, x, y, radius - 2.2, if is_charred { 0.1 } else { 0.78 })
  line(
    pen,
    ink.oval(x, y, radius * 0.42, radius * 0.42) + "M{x} {y}l{radius * 0.6} -4",
    1.2,
    tone: 0.38,
  )
}

fn draw_needles(pen: Pen, spot: Spot) {
  ink.placed(pen, x_of(spot), y_of(spot), 6.0 * wobble(spot), () => {
    line(pen, "M-12 -7L11 4L-12 1M-7 11L5 -12L1 12M-10 8L12 -6L-4 -10", 1.3, tone: 0.72)
  })
}
