// Puts each frame of the film together.
import browser
import ../rules/grandmother { Floor }
import ../rules/grid { Spot }
import ../rules/night
import ../rules/plan
import ../rules/worksite { Worksite }
import ./frame
import ./ink { Pen }
import ./materials
import ./room
import ./scenery
import ./sky

const cold_floor: Floor = List.filled(plan.floor_width, 0)

// This holds what the picture remembers from one frame to the next.
pub type Scene { pen: Pen, backdrop: Pen, seconds: F64 = 0.0 }

pub fn Scene.new(pen: Pen, sharpness: Int) -> Scene {
  backdrop = ink.new_sheet(frame.width, frame.height, sharpness: sharpness)
  scenery.draw(backdrop)
  Scene { pen, backdrop }
}

pub fn Scene.advance(edit self, seconds: F64) { @seconds += seconds }

pub fn Scene.draw_building(self, site: Worksite, hand: Spot?) {
  @draw_house(0)
  materials.draw(@pen, site.layout, none)
  room.draw_floor(@pen, cold_floor, cold_floor)
  room.draw_pot(@pen, 0, @seconds)
  if hand is some(spot) {
    ring = ink.oval(frame.x_of(spot), frame.y_of(spot), 15.0, 15.0)
    ink.line(@pen, ring, 5.0)
    ink.line(@pen, ring, 2.0, tone: ink.white)
  }
}

fn Scene.draw_house(self, minute: Int) {
  sky.draw(@pen, F64(minute) / F64(night.length), @seconds)
  @pen.draw_image(@backdrop.canvas, 0, 0, frame.width, frame.height)
  room.draw_clock(@pen, minute, @seconds)
}
