// The wear on an old print: flicker, dust, scratches, and an iris that opens on each scene.
import browser
import ./frame
import ./ink { Pen, wobble }

const width = F64(frame.width)
const height = F64(frame.height)
const whole_frame: Text = ink.box(0.0, 0.0, width, height)

const iris_seconds = 0.7

// The flicker is kept to a few percent, well short of what counts as a flash.
pub fn draw_wear(pen: Pen, seconds: F64) {
  seed = 31 * (seconds * 16.0).to_int_clamped(0, 1_000_000_000)
  ink.fill(pen, whole_frame, 0.0, opacity: 0.05 * wobble(seed))
  for speck in seed..seed + 24 by 2 {
    tone = wobble(speck + 5).round()
    ink.dot(
      pen,
      width * wobble(speck),
      height * wobble(speck + 1),
      0.6 + 1.4 * wobble(speck + 7),
      tone,
      opacity: 0.45,
    )
  }

  if wobble(seed + 3) > 0.86 {
    hair = "M{width * wobble(seed + 4)} {height * wobble(seed + 9)}q14 -9 9 12t12 {30.0 * wobble(seed + 6)}"
    ink.line(pen, hair, 1.2, tone: 0.9, opacity: 0.5)
  }

  // A scratch runs on for many frames, and wanders a little.
  for scratch in [seed / 600, seed / 950 + 77] {
    x = 2000.0 * wobble(scratch) + 5.0 * wobble(seed + scratch)
    ink.line(pen, "M{x} 0v{height}", 1.0, tone: 0.9, opacity: 0.14 * wobble(seed + 11))
  }
}

// The age is how long this scene has been showing.
pub fn draw_iris(pen: Pen, age: F64) {
  if age >= iris_seconds { return }
  radius = 60.0 + 840.0 * (age / iris_seconds).pow(2.0)
  ink.fill(pen, whole_frame + ink.oval(760.0, 320.0, radius, radius), 0.0)
}
