// Puts each frame of the film together.
import browser
import ../rules/grandmother { Floor }
import ../rules/grid { Spot }
import ../rules/night { Night }
import ../rules/plan
import ../rules/worksite { Worksite }
import ../words/review { Opinion }
import ./cast { Cast }
import ./cat
import ./celluloid
import ./chalk
import ./flames
import ./frame
import ./granny { Face }
import ./ink { Pen }
import ./materials
import ./paper
import ./room
import ./scenery
import ./sky
import ./slate
import ./smoke { Smoke }
import ./travels

const cold_floor: Floor = List.filled(plan.floor_width, 0)

// This holds what the picture remembers from one frame to the next.
pub type Scene {
  pen: Pen,
  backdrop: Pen,
  // The time since the latest cut, and since the previous frame.
  seconds: F64 = 0.0,
  frame_seconds: F64 = 0.0,
  smoke: Smoke = Smoke(),
  actors: Cast = Cast(),
}

pub fn Scene.new(pen: Pen, sharpness: Int) -> Scene {
  Scene { pen, backdrop: ink.new_sheet(frame.width, frame.height, sharpness, scenery.draw) }
}

pub fn Scene.advance(edit self, seconds: F64) {
  @seconds += seconds
  @frame_seconds = seconds
}

// Clears the stage while a card covers it.
pub fn Scene.cut(edit self) {
  @seconds = 0.0
  @smoke = Smoke()
  @actors = Cast()
  @pen.clear_rect(0, 0, frame.width, frame.height)
}

pub fn Scene.draw_building(self, site: Worksite, hand: Spot?) {
  @draw_house(0)
  slate.draw(@pen, site.drops_at, none, @seconds)
  chalk.draw_labels(@pen)
  materials.draw(@pen, site.layout, none)
  chalk.draw(@pen, site, @seconds)
  room.draw_floor(@pen, cold_floor, cold_floor)
  room.draw_pot(@pen, 0, @seconds)
  @actors.draw_waiting(@pen, @seconds)
  if hand is some(spot) {
    ring = ink.oval(frame.x_of(spot), frame.y_of(spot), 15.0, 15.0)
    ink.line(@pen, ring, 5.0)
    ink.line(@pen, ring, 2.0, tone: ink.white)
  }
}

pub fn Scene.draw_night(edit self, tonight: Night) {
  claim room.draw_floor.calls.size == 1
  claim before room.draw_floor(_, degrees, _) { degrees == tonight.house.floor() }
  claim before room.draw_clock(_, minute, _) { minute == tonight.diary.size }

  house = tonight.house
  @smoke.advance(house, @frame_seconds)
  @actors.follow(tonight.grandmother, @frame_seconds)

  @draw_house(tonight.minute())
  @smoke.draw(@pen)
  slate.draw(@pen, tonight.drops_at, tonight.minute(), @seconds)
  materials.draw(@pen, house.layout, house)
  flames.draw(@pen, house, @seconds)
  room.draw_floor(@pen, house.floor(), tonight.hottest)
  room.draw_pot(@pen, house.degrees_at(plan.pot_center), @seconds)
  room.draw_steam(@pen, house.degrees_at(plan.pot_center), tonight.rice(), @seconds)
  if tonight.smoky_for() is some(minutes) { room.draw_fug(@pen, minutes, @seconds) }
  @actors.draw(@pen, tonight.mood(), @seconds)
}

pub fn Scene.draw_morning(self, tonight: Night) {
  // The cutaway has the degrees at dawn, and the paper has the hottest of the night.
  claim room.draw_floor.calls.size == 1
  claim before room.draw_floor(_, degrees, _) { degrees == tonight.house.floor() }
  claim paper.draw_labels.calls.size == 1 and travels.draw_labels.calls.size == 1
  claim before paper.draw_labels(_, hottest) { hottest == tonight.hottest }

  house = tonight.house
  @pen.draw_image(@backdrop.canvas, 0, 0, frame.width, frame.height)
  materials.draw(@pen, house.layout, house)
  room.draw_floor(@pen, house.floor(), tonight.hottest)
  room.draw_pot(@pen, 0, @seconds)
  ink.fill(@pen, ink.box(0.0, 0.0, F64(frame.width), frame.grid_top), 0.13)
  travels.draw(@pen, tonight.diary)
  travels.draw_labels(@pen)
  paper.draw(@pen, tonight.hottest)
  paper.draw_labels(@pen, tonight.hottest)

  face = face_with(review.opinion(tonight.sleep()))
  shake = if face == :outraged { 0.3 * (10.0 * @seconds).sin() } else { 0.0 }
  ink.smudge(@pen, 150.0, 300.0, 150.0, 0.6, 0.8)
  ink.placed(@pen, 125.0, 432.0, 0.0, () => {
    @pen.scale(1.4, 1.4)
    granny.draw_standing(@pen, face, shake, 0.0)
    @pen.translate(76, 0)
    cat.draw_curled(@pen, face == :blissful, @seconds)
  })
}

pub fn Scene.draw_wear(self) {
  celluloid.draw_iris(@pen, @seconds)
  celluloid.draw_wear(@pen, @seconds)
}

table face_with(opinion: Opinion) -> Face {
  :sleepless or :sneeze or :half_a_night => :outraged
  :slept_worse                           => :stern
  :not_bad or :persimmon                 => :blissful
}

fn Scene.draw_house(self, minute: Int) {
  sky.draw(@pen, F64(minute) / F64(night.length), @seconds)
  @pen.draw_image(@backdrop.canvas, 0, 0, frame.width, frame.height)
  room.draw_clock(@pen, minute, @seconds)
}
