// How the night is going, for a builder who can now only watch.
import icons { Icon }
import ../rules/night { Night }
import ../state/playback
import ../words/phrases

pub view NightBar(tonight: Night) {
  // These buttons appear where the match was, and mustn't take the second half of a double click.
  live is_just_lit = tonight.minute() < 5

  <div class="bar">
    <dl class="figures">
      <div><dt>"Time"</dt><dd>{phrases.time_of_night(tonight.minute())}</dd></div>
      <div><dt>"Grandmother is"</dt><dd>{phrases.describe(tonight.mood())}</dd></div>
      <div><dt>"Sleep"</dt><dd>{phrases.span(tonight.sleep())}</dd></div>
      <div><dt>"Rice"</dt><dd>{tonight.rice().name}</dd></div>
      <div><dt>"Damper"</dt><dd>{phrases.damper_time(tonight.drops_at)}</dd></div>
    </dl>
    <div class="row">
      <button
        disabled={@is_just_lit}
        aria-pressed={playback.is_hurried}
        on.click={playback.toggle_hurry()}
      >
        <Icon name={icons.fast_forward}/>"Crank faster"
      </button>
      <button disabled={@is_just_lit} on.click={playback.skip_to_dawn()}>
        <Icon name={icons.sunrise}/>"Skip to dawn"
      </button>
    </div>
  </div>
}
