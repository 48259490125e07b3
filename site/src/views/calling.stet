// The card that calls the next grandchild to the hearth.
import unicode
import ../rules/contest
import ../state/double_click
import ../state/game
import ../state/hand
import ../state/playback
import ../words/phrases
import ./title_card { TitleCard }

const cousins: List<Text> = ["Sun-hui", "Cheol-su", "Yeong-ja", "Man-bok", "Ok-bun", "Dol-soe"]

pub view Calling() {
  live number = game.current.turns.size + 1
  live cousin: Text = cousins.get(@number - 1) else "Cousin {@number}"
  live usual_name = contest.distinct_name(game.current.turns, @cousin)
  var name = ""

  fn start() {
    hand.reset()
    playback.reset()
    game.start_turn(if @name.is_blank() { @usual_name } else { unicode.trim(@name) })
    Window.focus("film")
  }

  <TitleCard>
    <h2>"Enter grandchild no. {@number}"</h2>
    if game.current.turns.max_by(turn => turn.night.sleep()) is some(best) {
      <p class="brief">
        "The same night, and the same woodpile. "
        "The sleep to beat is {phrases.span(best.night.sleep())}, from {best.name}."
      </p>
    } else {
      <p class="brief">
        "You have one minute to build a floor and lay a fire, and then your hands come off. "
        "Grandmother wants her rice cooked, and somewhere from 28° to 46° to lie until dawn."
      </p>
    }
    <form on.submit={start()}>
      <label>
        "Your name" <input value={edit @name} placeholder={@usual_name} maxlength="16" autofocus/>
      </label>
      <button class="primary" on.click={double_click.note(event)}>"Roll up your sleeves"</button>
    </form>
    if @number > 1 {
      <button class="ghost" on.click={game.judge()}>"Nobody else? Hear the verdict"</button>
    }
  </TitleCard>
}
