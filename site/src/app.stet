import widgets/shortcuts
import widgets/tooltips
import ./state/game
import ./state/hand
import ./views/calling { Calling }
import ./views/morning_bar { MorningBar }
import ./views/night_bar { NightBar }
import ./views/projector { Projector }
import ./views/title_card { Remark }
import ./views/toolbar { Toolbar }
import ./views/verdict { Verdict }

view Page() {
  var keys = shortcuts.Listener()

  <main
    class="dark theater"
    on.keydown={if @keys.press(event, toolbar.commands) is some(tool) { hand.pick(tool) }}
  >
    <div class="screen">
      <Projector/>
      <Remark/>
      if game.current.stage is :calling { <Calling/> }
      if game.current.stage is :verdict { <Verdict/> }
    </div>
    match game.current.stage {
      :building(site) => <Toolbar site={site}/>
      :watching(tonight) => <NightBar tonight={tonight}/>
      :morning => if game.current.turns.last() is some(turn) { <MorningBar turn={turn}/> }
      :calling | :verdict => {}
    }
    <tooltips.Tooltips/>
  </main>
}
