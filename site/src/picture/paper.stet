// The oiled paper in the morning, seen from above. It lines up with the stonework that toasted it.
import browser
import math { tau }
import ../rules/grandmother { Floor }
import ../rules/night { Entry, Night }
import ../words/phrases
import ../words/review
import ./frame { floor_x }
import ./ink { Pen, line, wobble }
import ./room

pub const left = 310.0
pub const top = 30.0
pub const width = 792.0
pub const height = 396.0

const middle = top + height / 2.0

pub fn draw(pen: Pen, tonight: Night) {
  sheet = ink.box(left, top, width, height)
  pen.save()
  pen.clip(Path2D(sheet))
  ink.fill(pen, sheet, room.paper_tone(0))
  for level in 46..160 by 6 { draw_scorch(pen, tonight.hottest, level) }
  draw_frost(pen, tonight.hottest)
  for seam in 1..6 {
    offset = 132.0 * F64(seam)
    line(pen, "M{left + offset} {top}v{height}M{left} {top + offset}h{width}", 4.0, opacity: 0.07)
  }

  pen.restore()
  draw_route(pen, tonight.diary)
}

// One contour of the scorch mark. It's widest where the floor got furthest past this level.
fn draw_scorch(pen: Pen, hottest: Floor, level: Int) {
  var upper = List<Text>(), lower = List<Text>()
  for step in -2..=3 * hottest.size {
    along = (step / 3).clamp(0, hottest.size - 2)
    past = F64(step) / 3.0 - F64(along)
    degrees = F64(hottest[along]) * (1.0 - past) + F64(hottest[along + 1]) * past
    reach = 215.0 * (1.0 - (-max(0.0, degrees - F64(level)) / 40.0).exp()).pow(0.55)
    x = floor_x(along) + past * frame.square
    upper.push("{x} {middle - reach * ragged(step, level)}")
    lower.push("{x} {middle + reach * ragged(step + 400, level)}")
  }

  ink.fill(pen, "M{(upper + lower.reversed()).join("L")}z", room.paper_tone(level + 6))
}

fn ragged(step: Int, level: Int) -> F64 {
  0.9 + 0.1 * (F64(step) / 6.0 + F64(level) / 25.0).sin() + 0.05 * wobble(step + level)
}

// Frost stays wherever the floor never got cozy.
fn draw_frost(pen: Pen, hottest: Floor) {
  for flake in 0..3 * hottest.size {
    if grandmother.feel_of(hottest[flake / 3]) is not :freezing | :chilly { continue }
    size = 5.0 + 7.0 * wobble(flake + 50)
    for arm in 0..3 {
      ink.placed(
        pen,
        floor_x(flake / 3),
        top + height * wobble(flake),
        F64(flake) + tau * F64(arm) / 6.0,
        () => { line(pen, "M0 {-size}V{size}", 1.5, tone: 0.62) },
      )
    }
  }
}

// The night runs down the paper, from dusk at the top.
fn y_at(minute: Int) -> F64 {
  top + 18.0 + (height - 36.0) * F64(minute) / F64(night.length)
}

fn draw_route(pen: Pen, diary: [Entry]) {
  var asleep = "", awake = ""
  for minute, entry in diary {
    point = "{floor_x(entry.place)} {y_at(minute)}"
    awake.add(if minute == 0 { "M{point}" } else { "L{point}" })
    if entry.mood != :asleep { continue }
    was_asleep = minute > 0 and diary[minute - 1].mood == :asleep
    asleep.add(if was_asleep { "L{point}" } else { "M{point}h0" })
  }

  draw_trail(pen, awake, asleep)
}

fn draw_trail(pen: Pen, awake: Str, asleep: Str) {
  pen.set_line_dash([0.1, 10.0])
  line(pen, awake, 6.0, tone: ink.white)
  line(pen, awake, 3.5)
  pen.set_line_dash([])
  line(pen, asleep, 10.0)
  line(pen, asleep, 5.0, tone: ink.white)
}

pub fn draw_labels(pen: Pen, tonight: Night) {
  for minute in 0..=night.length by 120 {
    line(pen, "M{left + width} {y_at(minute)}h12", 1.5, tone: 0.8)
    ink.write(
      pen,
      phrases.time_of_night(minute),
      left + width + 62.0,
      y_at(minute) + 6.0,
      20.0,
      0.85,
    )
  }

  for i, landmark in review.landmarks(tonight.hottest) {
    x = floor_x(landmark.along)
    y = middle + 70.0 * F64(i)
    words = "{landmark.name}, {landmark.degrees}°"
    ink.shape(pen, "M{x} {y - 10.0}l10 17h-20z", ink.white)
    ink.caption(pen, words, x.clamp(left + 165.0, left + width - 165.0), y - 20.0, 26.0)
  }

  draw_trail(pen, "M70 108h50", "M70 80h50")
  ink.write(pen, "Grandmother’s travels", 155.0, 52.0, 22.0, 0.9)
  ink.write(pen, "asleep", 172.0, 86.0, 20.0, 0.8)
  ink.write(pen, "awake", 172.0, 114.0, 20.0, 0.8)
}
