// When a button gives way to the canvas, the second half of a double click or tap lands on the
// house. The page only drops such a press by itself if it lands on another button.

const longest_gap_ms = 500.0

// A finger doesn't come down twice on quite the same pixel.
const widest_slip = 24.0

var first_half: PointerEvent? = none

pub fn note(click: PointerEvent) { @first_half = click }

pub fn is_second_half(press: PointerEvent) -> Bool {
  @first_half is some(click)
    and press.time_stamp - click.time_stamp < longest_gap_ms
    and (press.client_x - click.client_x).hypot(press.client_y - click.client_y) <= widest_slip
}
