// The opening titles, and the choice of night.
import ../rules/evening { Evening }
import ../state/game
import ../state/trailer

table outlook(choice: Evening) -> Str {
  :first_frost => "a fair start"
  :great_cold  => "heat flees"
  :lean_winter => "little stone"
}

pub view Marquee() {
  <hgroup class="marquee">
    <h1>"Grandmother Is Done Underneath"</h1>
    <p>"A comedy of the Korean heated floor, for rival grandchildren"</p>
  </hgroup>
}

pub view OpeningBar() {
  var chosen = game.current.evening

  fn begin() {
    game.begin(@chosen)
    trailer.set_showing(false)
  }

  <div class="bar">
    <div class="evenings" role="group" aria-label="The night">
      for choice in Evening.all {
        <button class="tile" aria-pressed={@chosen == choice} on.click={@chosen = choice}>
          <b>{choice.title}</b>
          <small>"{choice.logs} logs, {outlook(choice)}"</small>
        </button>
      }
    </div>
    <p class="pitch">
      "Build her floor, and light one fire. Whoever gives her the most sleep wins."
    </p>
    <div class="row">
      if game.current.stage is :verdict {
        <button on.click={trailer.set_showing(false)}>"Back to the verdict"</button>
      }
      <button class="primary" on.click={begin()}>"Start the picture"</button>
    </div>
    <small class="narrow-only">"The picture is larger if you turn your phone on its side."</small>
  </div>
}
