// The cat, which faces left. Its origin is on the floor under it.
import browser
import ./ink { Pen, line, oval }

const fur = 0.06

pub fn draw_curled(pen: Pen, is_asleep: Bool, seconds: F64) {
  swish = if is_asleep { 0.0 } else { 22.0 + 10.0 * (4.0 * seconds).sin() }
  draw_body(pen, "M-24 0q-6 -34 26 -34t26 34z", "M24 -5q24 2 22 {-swish}")
  ink.placed(
    pen,
    -17.0,
    if is_asleep { -14.0 } else { -32.0 },
    0.0,
    () => draw_head(pen, is_asleep),
  )
}

// Its claws are in the quilt, and the rest of it would rather stay where it was.
pub fn draw_towed(pen: Pen, seconds: F64) {
  limbs =
    "M-14 -12L-40 -16M-14 -7L-40 -7M30 -8l24 6M32 -16l34 {-14.0 + 6.0 * (30.0 * seconds).sin()}"
  draw_body(pen, oval(8.0, -13.0, 30.0, 11.0), limbs)
  ink.placed(pen, -14.0, -28.0, 0.3, () => draw_head(pen, false))
  line(pen, "M62 0h26M66 -7h16", 1.5, tone: 0.3)
}

// A pale edge shows a black cat against a black floor.
fn draw_body(pen: Pen, outline: Str, limbs: Str) {
  line(pen, limbs, 9.0, tone: 0.8)
  line(pen, outline, 3.0, tone: 0.8)
  line(pen, limbs, 6.0, tone: fur)
  ink.fill(pen, outline, fur)
}

fn draw_head(pen: Pen, is_asleep: Bool) {
  draw_body(pen, "M-15 -4l-1 -17l11 9h10l11 -9l-1 17q5 17 -15 17t-15 -17z", "")
  line(pen, "M-9 6l-15 -1M-9 8l-13 4M9 6l15 -1M9 8l13 4M-2 5l2 2l2 -2", 1.0, tone: 0.75)
  if is_asleep {
    return line(pen, "M-11 -1q4 4 8 0M3 -1q4 4 8 0", 1.6, tone: ink.white)
  }

  for x in [-6.5, 6.5] {
    ink.dot(pen, x, -1.0, 4.6, ink.white)
    line(pen, "M{x} -3v4", 2.2)
  }
}
