// Grandmother, in her quilt and on her feet. Each drawing has its origin on the floor under her.
import browser
import math { tau }
import ../rules/night { Mood }
import ./ink { Pen, dot, line, oval, shape }

pub table Face | brows: Str                                | eyes: Str                                      | mouth: Str {
  blissful     | "M-21 -11q7 -5 13 -1M21 -11q-7 -5 -13 -1" | "M-20 -1q6 6 12 0M20 -1q-6 6 -12 0"            | "M-9 19q9 8 18 0"
  stern        | "M-21 -12l14 4M21 -15q-8 -4 -14 3"        | "M-20 -1h12m-7 0v3h2v-3M20 -1h-12m7 0v3h-2v-3" | "M-8 22q8 -4 16 0"
  frozen       | "M-21 -8l13 -5M21 -8l-13 -5"              | "M-19 -3l10 3l-10 4M19 -3l-10 3l10 4"          | "M-12 21l4 -3l4 4l4 -4l4 4l4 -4l4 3"
  wilting      | "M-21 -8l13 -6M21 -8l-13 -6"              | "M-20 2l12 -3m-6 2v3M20 2l-12 -3m6 2v3"        | "M-9 20h18m-13 0v5q4 6 8 0v-5"
  outraged     | "M-22 -16l15 6M22 -16l-15 6"              | "M-20 0a6 6 0 1 1 0 0.1M-14 0h0.1M8 0a6 6 0 1 1 0 0.1M14 0h0.1" | "M-6 23a6 6.5 0 1 1 0 0.1M-3 23a3 3.5 0 1 1 0 0.1h4"
}

pub table face_for(mood: Mood) -> Face {
  :asleep                     => :blissful
  :freezing                   => :frozen
  :chilly or :hungry          => :stern
  :sweltering or :coughing    => :wilting
  :scorched or :smelling_rice => :outraged
}

pub const quilt_radius = 56.0

// She lies with her head toward us, and her feet lean toward the back of the room.
pub fn draw_rolled(pen: Pen, face: Face, angle: F64, lean: F64, toes: F64) {
  ink.fill(pen, oval(0.0, -8.0, 62.0, 11.0), ink.black, opacity: 0.35)
  for side in [-1.0, 1.0] {
    ink.placed(pen, lean + 15.0 * side, -120.0, side * (0.25 + toes), () => {
      pen.scale(side, 1)
      draw_foot(pen)
    })
  }

  shape(pen, "M-56 -56L{lean - 46.0} -90a46 38 0 0 1 92 0L56 -56z", 0.3)
  ink.placed(pen, 0.0, -quilt_radius, angle, () => {
    shape(pen, oval(0.0, 0.0, quilt_radius, quilt_radius), 0.17)
    for flower in 0..10 {
      ink.placed(pen, 0.0, 0.0, tau * F64(flower) / 10.0, () => {
        ink.fill(pen, "M0 -53l5 5l-5 5l-5 -5z", 0.8)
      })
    }

    draw_head(pen, face)
  })
}

fn draw_foot(pen: Pen) {
  shape(pen, "M-7 6L-11 -26q14 -4 24 5L7 6z", 0.8)
  for (x, y, size) in [
    (12.0, -23.0, 3.2), (7.0, -27.0, 3.5), (1.0, -29.0, 3.8), (-7.0, -30.0, 5.5),
  ] {
    dot(pen, x, y, size + 1.6, ink.black)
    dot(pen, x, y, size, 0.8)
  }
}

// She has one hand on her hip, and shakes her long pipe with the other.
pub fn draw_standing(pen: Pen, face: Face, shake: F64, tap: F64) {
  shape(pen, "M-6 -16v16h-22q-8 -2 -10 -11q10 4 17 -5z", 0.97)
  ink.placed(pen, 6.0, 0.0, -tap, () => shape(pen, "M0 -16v16h22q8 -2 10 -11q-10 4 -17 -5z", 0.97))
  shape(pen, "M-26 -92Q-58 -60 -50 -16q50 12 100 0Q58 -60 26 -92z", 0.24)
  line(pen, "M-16 -80q-16 30 -14 62M0 -78v62M16 -80q16 30 14 62", 1.3, tone: 0.45)
  shape(pen, "M-20 -120q-34 8 -40 28q8 18 28 20l4 -12l-12 -8l18 -6z", 0.9)
  ink.placed(pen, 20.0, -110.0, shake, () => {
    line(pen, "M38 4L74 -58", 3.0)
    shape(pen, "M71 -56l-6 -9l9 -5l4 10z", 0.8)
    shape(pen, "M-2 -10q22 10 40 -2l8 14q-20 26 -48 10z", 0.9)
    shape(pen, oval(45.0, -8.0, 7.0, 7.0), 0.8)
  })

  shape(pen, "M-22 -122q-9 14 -8 36q30 8 60 0q1 -22 -8 -36z", 0.9)
  line(pen, "M12 -114L-6 -98l-12 -2m12 2l-4 34m4 -34l6 28", 4.0, tone: 0.08)
  ink.placed(pen, 0.0, -146.0, 0.0, () => draw_head(pen, face))
}

fn draw_head(pen: Pen, face: Face) {
  // Her bun is skewered on a long hairpin.
  shape(pen, "M-50 20h104v4h-104z", 0.9)
  shape(pen, oval(-51.0, 22.0, 5.0, 5.0), 0.97)
  shape(pen, oval(32.0, 20.0, 13.0, 13.0), 0.97)
  shape(pen, oval(0.0, 0.0, 36.0, 36.0), 0.8)
  shape(pen, "M-37 6C-44 -52 44 -52 37 6Q30 -20 0 -27Q-30 -20 -37 6z", 0.98)
  line(pen, "M0 -37v10M-7 -33q-18 4 -25 17M7 -33q18 4 25 17M-8 -19q8 -3 16 0", 1.1, tone: 0.4)
  dot(pen, -22.0, 12.0, 7.0, 0.66)
  dot(pen, 22.0, 12.0, 7.0, 0.66)
  line(pen, "M-11 12q-7 6 -5 14M11 12q7 6 5 14M-24 0l-5 -1M24 0l5 -1", 1.1, tone: 0.3)
  line(pen, "M-4 9q4 5 8 0", 2.0)
  line(pen, face.brows, 3.2, tone: 0.25)
  line(pen, face.eyes + face.mouth, 2.4)
}
