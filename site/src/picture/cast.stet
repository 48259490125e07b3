// Acts out the night. The rules move grandmother a square at a time, and this smooths that into a
// roll.
import browser
import math { tau }
import ../rules/grandmother { Grandmother }
import ../rules/night { Mood }
import ./cat
import ./frame
import ./granny
import ./ink { Pen }

const floor_y: F64 = frame.grid_top - 6.0

pub type Cast { x: F64, cat_x: F64, angle: F64 = 0.0, is_cat_towed: Bool = false }

pub fn Cast.new() -> Cast {
  Cast { x: frame.floor_x(Grandmother().place), cat_x: frame.floor_x(Grandmother().cat) }
}

pub fn Cast.follow(edit self, her: Grandmother, seconds: F64) {
  catch_up = 1.0 - (-7.0 * seconds).exp()
  rolled = (frame.floor_x(her.place) - @x) * catch_up
  @x += rolled
  @angle += 1.6 * rolled / granny.quilt_radius

  // Once she stops, she wriggles the right way up again.
  if (frame.floor_x(her.place) - @x).abs() < 8.0 {
    @angle += ((@angle / tau).round() * tau - @angle) * catch_up
  }

  @is_cat_towed = (frame.floor_x(her.cat) - @cat_x).abs() > 3.0
  @cat_x += (frame.floor_x(her.cat) - @cat_x) * catch_up
}

// She watches the building, and taps her foot.
pub fn Cast.draw_waiting(self, pen: Pen, seconds: F64) {
  tap = 0.35 * (5.0 * seconds).sin().abs()
  ink.placed(pen, @x, floor_y - 10.0, 0.0, () => granny.draw_standing(pen, :stern, 0.1, tap))
  ink.placed(pen, @cat_x + 20.0, floor_y - 6.0, 0.0, () => cat.draw_curled(pen, false, seconds))
}

pub fn Cast.draw(self, pen: Pen, mood: Mood, seconds: F64) {
  shiver = if mood is :freezing | :chilly { 1.8 * (50.0 * seconds).sin() } else { 0.0 }
  ink.placed(pen, @x + shiver, floor_y, 0.0, () => {
    if mood == :scorched { return draw_hopping(pen, seconds) }
    toes = if mood == :asleep { 0.2 } else { 0.2 * (12.0 * seconds).sin() }
    granny.draw_rolled(pen, granny.face_for(mood), @angle, (frame.floor_middle - @x) * 0.06, toes)
    draw_signs(pen, sign_of(mood), seconds)
  })

  @draw_cat(pen, mood, seconds)
}

// She's up on her wooden pillow, where the floor can't get at her.
fn draw_hopping(pen: Pen, seconds: F64) {
  ink.shape(pen, "M-30 0v-6h6v-8h-6v-7h60v7h-6v8h6v6z", 0.55)
  beat = (11.0 * seconds).sin()
  ink.placed(pen, 0.0, -21.0 - 12.0 * beat.abs(), 0.07 * beat, () => {
    granny.draw_standing(pen, :outraged, 0.4 * beat - 0.3, 0.5 + 0.5 * beat)
  })
}

// When she turns back, the cat goes over the top.
fn Cast.draw_cat(self, pen: Pen, mood: Mood, seconds: F64) {
  gap = @cat_x - @x
  climb = 1.45 * max(0.0, 76.0 * 76.0 - gap * gap).sqrt()
  height = if mood == :scorched { 0.0 } else { climb }
  ink.placed(pen, @cat_x, floor_y - height, gap * min(height, 50.0) / 4000.0, () => {
    if gap < 0.0 { pen.scale(-1, 1) }
    if @is_cat_towed {
      cat.draw_towed(pen, seconds)
    } else {
      cat.draw_curled(pen, mood == :asleep, seconds)
    }
  })
}

table sign_of(mood: Mood) -> Str {
  :asleep        => "Z"
  :freezing      => "brrr"
  :chilly        => "hm"
  :hungry        => "grr"
  :smelling_rice => "sniff"
  :coughing      => "koff"
  else           => "phew"
}

fn draw_signs(pen: Pen, sign: Str, seconds: F64) {
  for i in 0..2 {
    phase = 0.6 * seconds + F64(i) / 2.0
    risen = phase - phase.floor()
    pen.global_alpha = min(1.0, 3.0 * (1.0 - risen))
    ink.caption(pen, sign, 62.0 + 34.0 * risen, -112.0 - 76.0 * risen, 22.0 + 16.0 * risen)
  }

  pen.global_alpha = 1
}
