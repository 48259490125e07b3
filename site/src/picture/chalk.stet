// The chalk marks that show a builder where the advice means.
import browser
import ../rules/worksite { Worksite }
import ../words/advice
import ./frame { floor_left, floor_right, grid_top, square }
import ./ink { Pen }

fn mark_for(site: Worksite) -> Text {
  (ceiling, depth) = (grid_top + square, square * F64(advice.layers_for(site)))
  match advice.for_site(site) {
    :shelf => "M{floor_left + 4.0} {ceiling + depth + square / 2.0}H{floor_right - 4.0}"
    :stone => ink.box(floor_left + 8.0, ceiling + 8.0, frame.floor_span - 16.0, depth - 16.0)
    :logs | :needles | :move_needles | :uncover => "M56 606H234V674H56z"
    :unblock => "M8 583H170Q230 583 262 627T420 650H980Q1060 650 1100 605T1190 560V446"
    :ready => ""
  }
}

pub fn draw(pen: Pen, site: Worksite, seconds: F64) {
  pen.set_line_dash([10.0, 12.0])
  pen.line_dash_offset = -30.0 * seconds
  ink.line(pen, mark_for(site), 2.5, tone: 0.9)
  pen.set_line_dash([])
  pen.line_dash_offset = 0
}

// These go behind whatever is built.
pub fn draw_labels(pen: Pen) {
  ink.write(pen, "the hearth", 145.0, 530.0, 22.0, 0.5)
  ink.write(pen, "leave a way for the smoke  →", 950.0, 618.0, 22.0, 0.5)
}
