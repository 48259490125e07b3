// The parts of the house that show how the night is going: the floor, the pot and the clock.
import browser
import math { tau }
import ../rules/grandmother { Floor }
import ../rules/night { Rice }
import ./frame {
  back_left, back_right, back_y, floor_left, floor_middle, floor_right, grid_top, square,
}
import ./ink { Pen, box, line, oval, shape }

// Paper begins to toast at 44°, and is black by 120°.
pub fn paper_tone(hottest: Int) -> F64 {
  0.86 - 0.8 * (F64(hottest - 44) / 76.0).clamp(0.0, 1.0).pow(0.8)
}

const cross_seam: Text = "M{floor_left + 23.0} {grid_top - 39.0}H{floor_right - 23.0}"

const floor_outline: Text =
  "M{floor_left} {grid_top}L{back_left} {back_y}H{back_right}L{floor_right} {grid_top}"
    + "v{square}H{floor_left}v{-square}H{floor_right}"

// The paper is seen in perspective, with the edge of the slabs in front of it.
pub fn draw_floor(pen: Pen, degrees: Floor, hottest: Floor) {
  claim draw_degrees.calls.size == 1
  claim before draw_degrees(_, shown) { shown == degrees }

  for along, peak in hottest {
    front = frame.floor_x(along) - square / 2.0
    side = "M{front} {grid_top}L{behind(front)} {back_y}"
    strip = "{side}H{behind(front + square) + 1.0}L{front + square + 1.0} {grid_top}z"
    ink.fill(pen, strip, paper_tone(peak))
    if along % 6 == 0 { line(pen, side, 1.0, opacity: 0.3) }

    tone = 0.26 + 0.74 * min(1.0, F64(degrees[along]) / 70.0)
    ink.fill(pen, box(front, grid_top, square + 0.5, square), tone)
  }

  line(pen, cross_seam, 1.0, opacity: 0.3)
  line(pen, floor_outline, 2.5)
  draw_degrees(pen, degrees)
}

fn draw_degrees(pen: Pen, degrees: Floor) {
  // Every fifth square is marked with its own degrees.
  claim ink.write.calls.size == 7
  claim before ink.write(_, words, x, _, _, _) {
    along = 2 + 5 * ink.write.calls.size
    along < degrees.size and words == "{degrees[along]}°" and identical(x, frame.floor_x(along))
  }

  for along in 2..degrees.size by 5 {
    figures = if degrees[along] > 24 { ink.black } else { 0.85 }
    ink.write(pen, "{degrees[along]}°", frame.floor_x(along), grid_top + 17.0, 17.0, figures)
  }
}

fn behind(x: F64) -> F64 { floor_middle + (x - floor_middle) * 0.899 }

// The lid dances once the pot is hot.
pub fn draw_pot(pen: Pen, degrees: Int, seconds: F64) {
  shape(pen, "M90 440v14q0 32 55 32t55 -32v-14z", 0.16 + min(0.6, F64(degrees) / 220.0))
  shape(pen, "M94 436q2 -16 8 -20h86q6 4 8 20z", 0.14)
  shape(pen, box(78.0, 434.0, 134.0, 7.0), 0.42)
  rattle = (F64(degrees - 50) / 50.0).clamp(0.0, 1.5)
  hop = 5.0 * rattle * (seconds * 17.0).sin().abs()
  ink.placed(pen, 145.0, 415.0 - hop, 0.07 * rattle * (seconds * 23.0).sin(), () => {
    shape(pen, "M-48 0q14 -17 44 -19l-3 -13h14l-3 13q30 2 44 19z", 0.12)
    line(pen, "M-32 -6q10 -7 24 -8", 2.5, tone: 0.7)
  })
}

pub fn draw_steam(pen: Pen, degrees: Int, rice: Rice, seconds: F64) {
  thickness = (F64(degrees - 40) / 80.0).clamp(0.0, 0.7)
  tone = if rice == :burnt { ink.black } else { ink.white }
  for puff in 0..16 {
    phase = 0.7 * seconds + ink.wobble(puff)
    risen = phase - phase.floor()
    x = 102.0 + 86.0 * F64(puff % 2) + 18.0 * risen * (6.0 * risen + F64(puff)).sin()
    ink.dot(
      pen,
      x,
      410.0 - 130.0 * risen,
      4.0 + 18.0 * risen,
      tone,
      opacity: thickness * (1.0 - risen),
    )
  }
}

// The smoke of a damper that dropped too soon, some minutes in. It billows up, and thins at the
// end.
pub fn draw_fug(pen: Pen, minutes: Int, seconds: F64) {
  thickness = min(1.0, F64(min(minutes, night.smoke_lasts - minutes)) / 6.0)
  for puff in 0..44 {
    x = 372.0 + 66.0 * F64(puff % 11) + 16.0 * (1.5 * seconds + F64(puff)).sin()
    y = 385.0 - thickness * (42.0 * F64(puff / 11) + 24.0 * ink.wobble(puff))
    radius = 38.0 + 14.0 * ink.wobble(puff + 50)
    ink.dot(pen, x, y, radius, 0.1 + 0.25 * ink.wobble(puff + 9), opacity: 0.6 * thickness)
    ink.placed(pen, x, y, 2.0 * seconds + F64(puff), () => {
      curl = "M0 0a5 5 0 0 1 10 0a10 10 0 0 1 -20 0a16 16 0 0 1 26 -12"
      line(pen, curl, 2.0, tone: 0.8, opacity: 0.5 * thickness)
    })
  }
}

pub fn draw_clock(pen: Pen, minute: Int, seconds: F64) {
  shape(pen, "M877 262h36v50l-18 10l-18 -10z", 0.14)
  ink.placed(pen, 895.0, 270.0, 0.25 * (seconds * 9.0).sin(), () => {
    line(pen, "M0 0v32", 2.0, tone: 0.7)
    ink.dot(pen, 0.0, 34.0, 6.0, 0.8)
  })

  shape(pen, oval(895.0, 252.0, 28.0, 28.0), 0.2)
  shape(pen, oval(895.0, 252.0, 23.0, 23.0), 0.93)
  for hour in 0..12 {
    ink.placed(pen, 895.0, 252.0, tau * F64(hour) / 12.0, () => line(pen, "M0 -17v-3", 1.5))
  }

  hours = 8.0 + F64(minute) / 60.0
  ink.placed(pen, 895.0, 252.0, tau * hours / 12.0, () => line(pen, "M0 0v-11", 3.5))
  ink.placed(pen, 895.0, 252.0, tau * hours, () => line(pen, "M0 0v-17", 2.0))
}
