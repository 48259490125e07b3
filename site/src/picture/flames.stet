// The fire, and the light that it throws.
import browser
import ../rules/grid
import ../rules/house { House }
import ./frame { x_of, y_of }
import ./ink { Pen, wobble }

pub fn draw(pen: Pen, house: House, seconds: F64) {
  burning = grid.spots.filter(spot => house.is_burning_at(spot))
  for spot in burning {
    ink.smudge(pen, x_of(spot), y_of(spot) - 20.0, 80.0, ink.white, 0.07)
  }

  for spot in burning {
    has_room = grid.beside(spot, :above) is some(above) and house.layout[above] == :air
    beat = seconds * (9.0 + 6.0 * wobble(spot)) + F64(spot)
    height = (if has_room { 62.0 } else { 20.0 }) * (1.0 + 0.3 * beat.sin())
    lean = 8.0 * (0.7 * beat).cos()
    ink.placed(pen, x_of(spot), y_of(spot) - 5.0, 0.0, () => {
      ink.fill(pen, tongue(13.0, height, lean), 0.82, opacity: 0.75)
      ink.fill(pen, tongue(7.0, 0.6 * height, 0.5 * lean), 1.0)
    })
  }
}

fn tongue(width: F64, height: F64, lean: F64) -> Text {
  rising = "C{-1.7 * width} {-0.25 * height} {-lean} {-0.55 * height} {lean} {-height}"
  "M0 0{rising}C{0.5 * width} {-0.55 * height} {1.7 * width} {-0.25 * height} 0 0z"
}
