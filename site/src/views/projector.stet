// The canvas. Each of its frames moves the game on, and then draws it.
import browser
import ../picture/frame
import ../picture/ink
import ../picture/scene { Scene }
import ../rules/grid { Side }
import ../state/double_click
import ../state/game
import ../state/hand
import ../state/playback
import ../state/trailer
import ../words/review

// A silent film needs no more than about thirty frames a second.
const shortest_frame_ms = 30

// A hidden tab gets no frames, and the game waits for it.
const longest_frame_ms = 250

fn project(canvas: HTMLCanvasElement) {
  sharpness = if F64(canvas.client_width) * window.device_pixel_ratio > 1500.0 { 2 } else { 1 }
  canvas.width = frame.width * sharpness
  canvas.height = frame.height * sharpness

  // Each frame is drawn whole, so a reset leaves nothing to put back.
  pen = ink.pen_for(canvas, F64(sharpness), _ => {}) else return

  var film = Scene(pen, sharpness)
  var last_frame = (await Window.next_frame()).round()
  loop {
    now = (await Window.next_frame()).round()
    ms = (now - last_frame).to_int_clamped(0, longest_frame_ms)
    if ms < shortest_frame_ms { continue }
    last_frame = now
    advance(ms)
    film.advance(F64(ms) / 1000.0)
    show(edit film)
    if not Window.matches_media("(prefers-reduced-motion: reduce)") { film.draw_wear() }
  }
}

fn advance(ms: Size) {
  if trailer.is_showing { return trailer.advance(ms) }
  match game.current.stage {
    :building(_) => hand.advance(ms)
    :watching(_) => playback.advance(ms)
    else => {}
  }
}

fn show(edit film: Scene) {
  if trailer.is_showing { return film.draw_night(trailer.tonight) }
  match game.current.stage {
    :building(site) => film.draw_building(site, hand.spot)
    :watching(tonight) => film.draw_night(tonight)
    :morning => if game.current.turns.last() is some(turn) { film.draw_morning(turn.night) }
    :calling | :verdict => film.cut()
  }
}

fn aim(event: PointerEvent) {
  scale = F64(frame.width) / event.width
  hand.move_to(frame.spot_at(event.x * scale, event.y * scale))
}

table side_for(key: Str) -> Side? {
  "ArrowUp"    => Side.above
  "ArrowDown"  => Side.below
  "ArrowLeft"  => Side.left
  "ArrowRight" => Side.right
  else         => none
}

fn description() -> Text {
  if game.current.stage is :building(_) {
    return "A cutaway of the house. The arrow keys move your hand, and holding Space builds."
  }

  if game.current.stage is :morning and game.current.turns.last() is some(turn) {
    places = review.landmarks(turn.night.hottest).map(place => "{place.name}, {place.degrees}°")
    return "The toasted paper: {places.join("; ")}"
  }

  "A cutaway of the house, with Grandmother and the cat on its floor"
}

pub view Projector() {
  live is_workable = game.current.stage is :building(_)

  // Only the first finger builds. A second would otherwise draw a line across to itself.
  var pointer: Int? = none

  fn grab(event: PointerEvent) {
    if event.button != 0 or @pointer is not none or double_click.is_second_half(event) { return }
    @pointer = event.id
    aim(event)
    hand.press()
  }

  fn drag(event: PointerEvent) {
    if @pointer is none or @pointer == event.id { aim(event) }
    if @pointer == event.id { hand.press() }
  }

  fn let_go() {
    @pointer = none
    hand.release()
  }

  <canvas
    id="film"
    width={frame.width}
    height={frame.height}
    class.workable={@is_workable}
    tabindex={if @is_workable { 0 } else { -1 }}
    role={if @is_workable { "application" } else { "img" }}
    aria-label={description()}
    on.mount={await project(element)}
    on.pointerdown={grab(event)}
    on.pointermove={drag(event)}
    on.pointerup={if @pointer == event.id { let_go() }}
    on.pointercancel={if @pointer == event.id { let_go() }}
    on.blur={let_go()}
    on.keydown={
      if side_for(event.key) is some(side) {
        hand.step(side)
      } else if event.key == " " {
        hand.press_by_key()
      } else {
        return
      }
      event.prevent_default()
    }
    on.keyup={if event.key == " " { hand.release() }}
  ></canvas>
}
