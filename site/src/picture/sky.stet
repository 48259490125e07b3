// The sky, which tells how far the night has got.
import browser
import math { pi }
import ./frame
import ./ink { Pen, box, dot, fill, wobble }

const width = F64(frame.width)

// Progress runs from 0 at dusk to 1 at dawn.
pub fn draw(pen: Pen, progress: F64, seconds: F64) {
  dawn = max(0.0, (progress - 0.88) / 0.12)
  fill(pen, box(0.0, 0.0, width, frame.grid_top), 0.1 + 0.68 * dawn)
  for star in 0..50 {
    dot(pen, width * wobble(star), 240.0 * wobble(star + 90), 0.6 + wobble(star + 7), 0.78)
  }

  x = 1190.0 - 1090.0 * progress
  y = 78.0 - 46.0 * (pi * progress).sin().abs().sqrt()
  ink.smudge(pen, x, y, 90.0, ink.white, 0.25)
  dot(pen, x, y, 25.0, 0.95)
  dot(pen, x - 8.0, y - 5.0, 7.0, 0.83)
  dot(pen, x + 8.0, y + 9.0, 4.5, 0.83)

  ink.smudge(pen, 1250.0, 330.0 - 110.0 * dawn, 170.0, ink.white, dawn)
  dot(pen, 1250.0, 330.0 - 110.0 * dawn, 30.0, ink.white)
  hills = "M0 170q50 -70 96 -34t90 -12t140 50L1100 250q40 -60 84 -16t96 16V440H0z"
  fill(pen, hills, 0.17 + 0.3 * dawn)
  draw_snow(pen, seconds)
}

fn draw_snow(pen: Pen, seconds: F64) {
  for flake in 0..70 {
    fallen = wobble(flake + 300) + seconds * (0.05 + 0.05 * wobble(flake))
    x = width * wobble(flake + 200) + 12.0 * (seconds + F64(flake)).sin()
    dot(pen, x, frame.grid_top * (fallen - fallen.floor()), 1.2 + wobble(flake), 0.9, opacity: 0.7)
  }
}
