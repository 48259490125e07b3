// The parts of the house that never move. They're drawn once, and the sky shows round them.
// The room is measured from the floor. The furniture and the other outlines are freehand.
import browser
import ../rules/grid
import ../rules/plan
import ./frame { back_left, back_right, floor_left, floor_middle, floor_right, grid_top, square }
import ./ink { Pen, box, fill, line, oval, shape, wobble }

pub fn draw(pen: Pen) {
  draw_kitchen(pen)
  draw_room(pen)
  draw_roof(pen)
  draw_chimney(pen)
  draw_foundation(pen)
}

fn draw_kitchen(pen: Pen) {
  shape(pen, box(36.0, 230.0, 260.0, 210.0), 0.3)
  shape(pen, box(70.0, 274.0, 84.0, 48.0), 0.08)
  for bar in 1..6 { line(pen, "M{70 + 14 * bar} 276v44", 5.0, tone: 0.42) }

  // There's a shelf of bowls, a gourd dipper on its nail, and a crock.
  shape(pen, box(186.0, 312.0, 92.0, 7.0), 0.18)
  for x in [192, 220, 248] { shape(pen, "M{x} 297h24q-2 13 -8 15h-8q-6 -2 -8 -15z", 0.85) }
  shape(pen, "M62 338q5 0 5 14q11 8 7 20q-12 12 -24 0q-4 -12 7 -20q0 -14 5 -14z", 0.62)
  shape(pen, "M238 440q-22 -42 -2 -64h36q20 22 -2 64z", 0.16)
  shape(pen, "M231 376q23 -15 46 0z", 0.22)
  line(pen, "M239 390q-7 14 -2 30", 3.0, tone: 0.55)
  shape(pen, box(26.0, 236.0, 14.0, 204.0), 0.2)

  thatch = "M4 256q10 -66 110 -76h190v72q-150 12 -300 4z"
  shape(pen, thatch, 0.42)
  for straw in 0..56 {
    line(pen, "M{14 + 5 * straw} 252l7 {-14.0 - 24.0 * wobble(straw)}", 1.2, tone: 0.16)
  }

  shape(pen, "M20 216q24 -38 94 -42h190v28q-40 10 -76 2t-70 4t-70 2t-68 6z", 0.93)
}

const eaves_y = 170.0
const door_width = 70.0
const post_width = 14.0

fn draw_room(pen: Pen) {
  back_span = back_right - back_left
  shape(pen, box(floor_left - 10.0, eaves_y, frame.floor_span + 20.0, grid_top - eaves_y), 0.4)
  shape(pen, box(back_left, eaves_y, back_span, 200.0), 0.58)
  for door in -2..2 { draw_door(pen, floor_middle + door_width * F64(door)) }
  doorway = 2.0 * door_width
  for x in [
    back_left,
    floor_middle - doorway - post_width,
    floor_middle + doorway,
    back_right - post_width,
  ] {
    shape(pen, box(x, 180.0, post_width, 190.0), 0.24)
  }

  shape(pen, box(back_left, 206.0, back_span, 12.0), 0.24)
  draw_chest(pen)

  // Blocks of soybeans hang from the beam to dry.
  for i, x in [400.0, 452.0, 504.0] {
    y = 240.0 + 14.0 * F64(i % 2)
    shape(pen, box(x - 16.0, y, 32.0, 36.0), 0.44)
    line(pen, "M{x} 218V{y - 10.0}l-7 10v36m14 0v-36l-7 -10m-16 28h32", 2.0, tone: 0.86)
  }

  for x in [floor_left - square, floor_right] {
    shape(pen, box(x, eaves_y, square, grid_top - eaves_y), 0.2)
    line(pen, "M{x + 8.0} 200q5 70 0 110t4 120", 1.0, tone: 0.36)
  }
}

fn draw_door(pen: Pen, x: F64) {
  shape(pen, box(x, 218.0, door_width, 152.0), 0.3)
  shape(pen, box(x + 6.0, 224.0, 58.0, 116.0), 0.76)
  for slat in 1..6 {
    line(pen, "M{x + 6.0 + F64(slat) * 9.67} 224v116", 1.4, tone: 0.25)
  }

  for y in [234, 242, 274, 282, 290, 322, 330] { line(pen, "M{x + 6.0} {y}h58", 1.4, tone: 0.25) }
}

fn draw_chest(pen: Pen) {
  shape(pen, "M940 312h100v64h-12v-6h-76v6h-12z", 0.15)
  line(pen, "M942 338h96", 1.5, tone: 0.45)
  shape(pen, oval(990.0, 326.0, 9.0, 9.0), 0.8)
  for x in [958, 990, 1022] { fill(pen, "M{x} 340l6 9l-6 12l-6 -12z", 0.75) }
  for i, tone in [0.85, 0.38, 0.72] {
    shape(pen, "M952 {299 - 13 * i}h76a6 6 0 0 1 0 13h-76a6 6 0 0 1 0 -13z", tone)
  }
}

fn draw_roof(pen: Pen) {
  shape(pen, box(276.0, 168.0, 860.0, 28.0), 0.17)
  for rafter in 0..28 {
    shape(pen, oval(301.0 + 30.0 * F64(rafter), 187.0, 6.0, 6.0), 0.6)
  }

  shape(
    pen,
    "M216 138Q300 136 352 78Q706 112 1060 78Q1112 136 1196 138Q1150 178 706 178T216 138z",
    0.2,
  )
  for tile in -19..=19 {
    across = F64(tile) / 19.0
    top = "{floor_middle + 348.0 * across} {97.0 - 15.0 * across * across}"
    x = floor_middle + 466.0 * across
    y = 175.0 - 10.0 * across * across - 18.0 * across.pow(6.0)
    line(pen, "M{top}Q{floor_middle + 390.0 * across} {y - 20.0} {x} {y}", 7.0, tone: 0.38)
    shape(pen, oval(x, y, 6.0, 6.0), 0.66)
  }

  shape(pen, "M338 60Q706 104 1074 60l-10 24Q706 120 348 84z", 0.26)
  shape(pen, "M336 60q4 -10 16 -7Q706 92 1060 53q12 -3 16 7Q706 114 336 60z", 0.95)
}

fn draw_chimney(pen: Pen) {
  shape(pen, "M1146 440l14 -150h60l14 150z", 0.4)
  for course in 0..9 {
    y = 305 + 15 * course
    line(
      pen,
      "M{1160 - course} {y}h{60 + 2 * course}M{1176 + 12 * (course % 2)} {y}v15m24 0v-15",
      1.3,
    )
  }

  shape(pen, box(1152.0, 278.0, 76.0, 13.0), 0.22)
  shape(pen, "M1124 440q8 -14 24 -10l-2 10zM1234 440l-1 -12q26 -8 50 2v10z", 0.93)
}

fn draw_foundation(pen: Pen) {
  shape(pen, box(-5.0, grid_top, 1290.0, 290.0), 0.19)
  for spot in grid.spots.filter(spot => plan.shell[spot] == :wall) {
    x = frame.x_of(spot) + 4.0 * wobble(spot) - 2.0
    rubble = oval(x, frame.y_of(spot), 8.0 + 2.0 * wobble(spot + 1), 6.0 + 3.0 * wobble(spot + 2))
    fill(pen, rubble, 0.23 + 0.08 * wobble(spot + 3))
  }

  hollow = grid.spots.filter(spot => plan.shell[spot] != :wall).map(spot => {
    box(frame.x_of(spot) - square / 2.0, frame.y_of(spot) - square / 2.0, square, square)
  })

  mouth = box(0.0, frame.y_of(plan.mouth[0]) - square / 2.0, frame.grid_left, 3.0 * square)
  fill(pen, hollow.join("") + mouth, 0.03)
}
