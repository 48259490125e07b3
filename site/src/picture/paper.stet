// The oiled paper in the morning, seen from above. It lines up with the stonework that toasted it.
// It shows the hottest that each square got, whenever that was, so it has no hours.
import browser
import math { tau }
import ../rules/grandmother { Floor }
import ../words/review { Landmark }
import ./frame { floor_x }
import ./ink { Pen, line, wobble }
import ./room

pub const left: F64 = frame.floor_left
pub const width: F64 = frame.floor_span
pub const bottom: F64 = frame.grid_top - 8.0
const height = 190.0
const top: F64 = bottom - height

const middle = top + height / 2.0
const name_size = 24.0

pub fn draw(pen: Pen, hottest: Floor) {
  sheet = ink.box(left, top, width, height)
  pen.save()
  pen.clip(Path2D(sheet))
  ink.fill(pen, sheet, room.paper_tone(0))
  for level in 46..160 by 6 { draw_scorch(pen, hottest, level) }
  draw_frost(pen, hottest)
  for seam in 1..6 {
    offset = 6.0 * frame.square * F64(seam)
    line(pen, "M{left + offset} {top}v{height}M{left} {top + offset}h{width}", 4.0, opacity: 0.07)
  }

  pen.restore()
}

// One contour of the scorch mark. It's widest where the floor got furthest past this level.
fn draw_scorch(pen: Pen, hottest: Floor, level: Int) {
  var upper = List<Text>(), lower = List<Text>()
  for step in -2..=3 * hottest.size {
    along = (step / 3).clamp(0, hottest.size - 2)
    past = F64(step) / 3.0 - F64(along)
    degrees = F64(hottest[along]) * (1.0 - past) + F64(hottest[along + 1]) * past
    reach = 0.55 * height * (1.0 - (-max(0.0, degrees - F64(level)) / 40.0).exp()).pow(0.55)
    x = floor_x(along) + past * frame.square
    upper.push("{x} {middle - reach * ragged(step, level)}")
    lower.push("{x} {middle + reach * ragged(step + 400, level)}")
  }

  ink.fill(pen, "M{(upper + lower.reversed()).join("L")}z", room.paper_tone(level + 6))
}

fn ragged(step: Int, level: Int) -> F64 {
  0.9 + 0.1 * (F64(step) / 6.0 + F64(level) / 25.0).sin() + 0.05 * wobble(step + level)
}

// Frost stays wherever the floor never got cozy.
fn draw_frost(pen: Pen, hottest: Floor) {
  for flake in 0..3 * hottest.size {
    if grandmother.feel_of(hottest[flake / 3]) is not :freezing | :chilly { continue }
    size = 5.0 + 7.0 * wobble(flake + 50)
    for arm in 0..3 {
      ink.placed(
        pen,
        floor_x(flake / 3),
        top + height * wobble(flake),
        F64(flake) + tau * F64(arm) / 6.0,
        () => { line(pen, "M0 {-size}V{size}", 1.5, tone: 0.62) },
      )
    }
  }
}

pub fn draw_labels(pen: Pen, hottest: Floor) {
  // Each of the paper's landmarks is drawn, once.
  claim draw_landmark.calls.size == review.landmarks(hottest).size
  claim before draw_landmark(_, landmark, _) {
    review.landmarks(hottest).get(draw_landmark.calls.size) == landmark
  }

  // One name goes above its mark and the other below, so they can't overlap.
  for i, landmark in review.landmarks(hottest) {
    draw_landmark(pen, landmark, if i == 0 { middle - 52.0 } else { middle + 52.0 })
  }

  for i, words in ["The hottest", "that it got", "all night"] {
    ink.write(pen, words, left + width + 68.0, middle - 20.0 + 26.0 * F64(i), 20.0, 0.85)
  }
}

// The name is on a slip, with a post that joins it to its mark.
fn draw_landmark(pen: Pen, landmark: Landmark, slip_y: F64) {
  claim ink.write.calls.size == 1
  claim before ink.write(_, words, _, _, _, _) { words == "{landmark.name}, {landmark.degrees}°" }

  x = floor_x(landmark.along)
  words = "{landmark.name}, {landmark.degrees}°"
  half = ink.width_of(pen, words, name_size) / 2.0 + 12.0
  slip_x = x.clamp(left + half + 4.0, left + width - half - 4.0)
  post = "M{x} {middle}V{slip_y}"
  line(pen, post, 7.0)
  ink.shape(pen, ink.box(slip_x - half, slip_y - 17.0, 2.0 * half, 34.0), ink.white)
  ink.shape(pen, "M{x} {middle - 10.0}l10 17h-20z", ink.white)
  line(pen, post, 3.0, tone: ink.white)
  ink.write(pen, words, slip_x, slip_y + 8.0, name_size, ink.black)
}
