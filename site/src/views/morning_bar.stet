// What came of a turn.
import ../rules/contest { Turn }
import ../state/game
import ../words/phrases
import ../words/review
import ./heat_account { HeatAccount }

pub view MorningBar(turn: Turn) {
  <HeatAccount tonight={turn.night}/>
  <div class="bar">
    <hgroup class="opinion">
      <h2>"“{review.opinion(turn.night.sleep())}”"</h2>
      <p>{review.lesson(turn.night)}</p>
    </hgroup>
    <dl class="figures">
      <div><dt>"Sleep from {turn.name}"</dt><dd>{phrases.span(turn.night.sleep())}</dd></div>
      <div><dt>"Rice"</dt><dd>{turn.night.rice().name}</dd></div>
      <div><dt>"Damper"</dt><dd>{phrases.damper_time(turn.night.drops_at)}</dd></div>
    </dl>
    <div class="row">
      <button on.click={game.judge()}>"Hear the verdict"</button>
      <button class="primary" on.click={game.call_next()}>"Next grandchild"</button>
    </div>
  </div>
}
