// The button that lays the house which won the contest before this one.
import ../rules/contest { WinningHouse }
import ../rules/worksite { Worksite }
import ../state/hand

pub view LastHouse(house: WinningHouse, site: Worksite) {
  // The button is greyed out by its own press, so it can't keep the focus.
  fn lay() {
    hand.lay_last_house()
    Window.focus("film")
  }

  <button class="tile last-house" disabled={not site.is_empty()} on.click={lay()}>
    <b>"Last night’s house"</b>
    <small>
      if not site.supplies.cover(house.layout) { "part of " }
      "{house.builder}’s"
    </small>
  </button>
}
