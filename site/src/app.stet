import widgets/shortcuts
import widgets/tooltips
import ./state/game
import ./state/hand
import ./state/trailer
import ./views/calling { Calling }
import ./views/morning_bar { MorningBar }
import ./views/night_bar { NightBar }
import ./views/opening { Marquee, OpeningBar }
import ./views/pianist { Pianist }
import ./views/projector { Projector }
import ./views/title_card { Remark }
import ./views/toolbar { Advice, Toolbar }
import ./views/verdict { Verdict }

view Page() {
  var keys = shortcuts.Listener()

  <main
    class="dark theater"
    class.morning={not trailer.is_showing and game.current.stage is :morning}
    class.verdict={not trailer.is_showing and game.current.stage is :verdict}
    on.keydown={if @keys.press(event, toolbar.commands) is some(tool) { hand.pick(tool) }}
  >
    <div class="screen">
      <Projector/>
      if trailer.is_showing { <Marquee/> } else { <Card/> }
    </div>
    <Pianist/>
    if trailer.is_showing { <OpeningBar/> } else { <Bar/> }
    <tooltips.Tooltips/>
  </main>
}

// What's shown over the picture.
view Card() {
  match game.current.stage {
    :calling => <Calling/>
    :building(site) => <Advice site={site}/>
    :watching(_) => <Remark/>
    :verdict => <Verdict/>
    :morning => {}
  }
}

// What's shown under the picture.
view Bar() {
  match game.current.stage {
    :building(site) => <Toolbar site={site}/>
    :watching(tonight) => <NightBar tonight={tonight}/>
    :morning => if game.current.turns.last() is some(turn) { <MorningBar turn={turn}/> }
    :calling | :verdict => {}
  }
}
