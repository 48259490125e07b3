// The damper. An incense stick burns toward a cord, which holds a slate over the chimney.
import browser
import ../rules/damper { Setting }
import ./ink { Pen, box, line, shape }

// The slate hangs from a gallows, and its cord comes down to a peg beside the chimney.
const slate_x = 1190.0
const hanging_y = 232.0
const landed_y = 273.0
const cord_x = 1246.0
const stick_y = 372.0

// The chimney is shut at once, but the picture takes this many minutes to be seen doing it.
const falling_minutes = 5.0

// The minute is none until the fire is lit.
pub fn draw(pen: Pen, drops_at: Setting, minute: Size?, seconds: F64) {
  past = (minute else 0) - drops_at
  fallen = (F64(past) / falling_minutes).clamp(0.0, 1.0).pow(2.0)
  shape(pen, "M1258 432V190H1178v-8h88V432z", 0.5)
  shape(pen, box(cord_x - 6.0, 410.0, 20.0, 6.0), 0.5)
  if past > 0 {
    draw_cord(pen, "M{slate_x} 204V193H{cord_x}q2 14 -6 24M{cord_x} 410q-2 -16 -12 -8")
  } else {
    draw_cord(pen, "M{slate_x} {hanging_y - 22.0}V193H{cord_x}V410")
  }

  y = hanging_y + (landed_y - hanging_y) * fallen
  ink.placed(pen, slate_x, y, 0.06 * (1.0 - fallen) * (2.0 * seconds).sin(), () => {
    draw_cord(pen, "M-26 -5L0 {-22.0 + 14.0 * fallen}L26 -5")
    shape(pen, "M-44 -6l86 -1l3 12h-90z", 0.8)
  })

  if fallen == 1.0 and past < 20 { ink.caption(pen, "clack!", slate_x, 244.0, 28.0) }
  if drops_at == damper.left_open or past > 0 { return }

  // A later time takes a longer stick, and even the shortest can be seen.
  whole = 30.0 + 80.0 * (F64(drops_at) / F64(damper.left_open)).sqrt()
  tip = cord_x - whole * F64(-past) / F64(drops_at)
  line(pen, "M{tip} {stick_y}H1260", 9.0)
  line(pen, "M{tip} {stick_y}H1260", 4.5, tone: 0.85)
  if minute is not none { draw_ember(pen, tip, seconds) }
}

fn draw_cord(pen: Pen, path: Str) {
  line(pen, path, 5.0)
  line(pen, path, 2.5, tone: 0.9)
}

fn draw_ember(pen: Pen, x: F64, seconds: F64) {
  ink.smudge(pen, x, stick_y, 18.0, ink.white, 0.8)
  ink.dot(pen, x, stick_y, 5.0, 1.0)
  sway = 9.0 * (3.0 * seconds).sin()
  line(pen, "M{x} {stick_y - 8.0}q{sway} -10 0 -20t0 -20t0 -16", 2.0, tone: ink.white, opacity: 0.7)
}
