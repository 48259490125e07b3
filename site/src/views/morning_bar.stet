// What came of a turn.
import ../rules/contest { Turn }
import ../state/game
import ../words/phrases
import ../words/review
import ./heat_account { HeatAccount }

pub view MorningBar(turn: Turn) {
  <HeatAccount tonight={turn.night}/>
  <div class="bar">
    <hgroup class="opinion">
      <h2>"“{review.opinion(turn.night.sleep()).words}”"</h2>
      <p>{review.lesson(turn.night)}</p>
    </hgroup>
    <dl class="figures">
      <div><dt>"Sleep from {turn.name}"</dt><dd>{phrases.span(turn.night.sleep())}</dd></div>
      <div><dt>"Rice"</dt><dd>{turn.night.rice().name}</dd></div>
      <div><dt>"Damper"</dt><dd>{phrases.damper_time(turn.night.drops_at)}</dd></div>
    </dl>
    <div class="row">
      <WayOut on.leave={game.judge()}>"Hear the verdict"</WayOut>
      <WayOut class="primary" on.leave={game.call_next()}>"Next grandchild"</WayOut>
    </div>
  </div>
}

// A morning can't be had back, and these buttons appear where "Skip to dawn" was. So they ignore a
// press that begins in their first second, even if it's let go later.
view WayOut(children: view(), on.leave, ...button) {
  var is_too_soon = true
  var began_too_soon = false

  task wait_a_second {
    await sleep(1s)
    @is_too_soon = false
  }

  fn finish_press() {
    if not @is_too_soon and not @began_too_soon { on.leave() }
    @began_too_soon = false
  }

  <button
    aria-disabled={@is_too_soon}
    on.pointerdown={@began_too_soon = @is_too_soon}
    on.keydown={if not event.repeat { @began_too_soon = @is_too_soon }}
    on.click={finish_press()}
    ...
  >
    children()
  </button>
}
