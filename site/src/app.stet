import widgets/shortcuts
import widgets/tooltips
import ./state/game
import ./state/hand
import ./state/playback
import ./views/morning_bar { MorningBar }
import ./views/night_bar { NightBar }
import ./views/projector { Projector }
import ./views/title_card { Remark }
import ./views/toolbar { Toolbar }

view Page() {
  var keys = shortcuts.Listener()

  <main
    class="dark theater"
    on.keydown={if @keys.press(event, toolbar.commands) is some(tool) { hand.pick(tool) }}
  >
    <div class="screen"><Projector/><Remark/></div>
    match game.current.stage {
      :building(site) => <Toolbar site={site}/>
      :watching(tonight) => <NightBar tonight={tonight}/>
      :morning => if game.current.turns.last() is some(turn) { <MorningBar turn={turn}/> }
      else => <button
        on.click={
          hand.reset()
          playback.reset()
          game.start_turn("You")
        }
      >
        "Roll up your sleeves"
      </button>
    }
    <tooltips.Tooltips/>
  </main>
}
