// The builder's materials, last night's house, the damper, and the time that's left.
import icons { Icon }
import widgets/shortcuts
import ../rules/damper { Setting }
import ../rules/worksite { Tool, Worksite }
import ../state/game
import ../state/hand
import ../words/advice
import ../words/phrases
import ./last_house { LastHouse }

table label(tool: Tool) -> Str {
  :clay    => "Clay"
  :stone   => "Stone"
  :logs    => "Logs"
  :needles => "Needles"
  :dig     => "Dig"
}

table tip(tool: Tool) -> Str {
  :clay    => "Sticks to the house and to itself. It carries stone, and steers smoke."
  :stone   => "Falls and piles. Thick stone warms later, and stays warm longer."
  :logs    => "Burn for about two hours, once something has lit them."
  :needles => "Take the match if they're in the hearth, and light the logs that they touch."
  :dig     => "Puts things back on their piles."
}

pub const commands: List<shortcuts.Command<Tool>> = Tool.all.map(tool => {
  shortcuts.Command { id: tool, label: label(tool), keys: "{Int(tool) + 1}" }
})

pub view Advice(site: Worksite) {
  live next_step = advice.for_site(site)

  <p class="advice" class.urgent={@next_step == :unblock} role="status">{@next_step.words}</p>
}

// Never is the latest setting, but it's listed first, so that the likely times are a few keys away.
const choices: List<Setting> =
  [damper.left_open] + damper.settings.filter(time => time != damper.left_open)

view Damper(drops_at: Setting) {
  // A select would take a material's key as the start of a time, and reset the damper unasked.
  fn keep_shortcuts(event: KeyEvent) {
    if event.ctrl or event.meta or event.alt { return }
    command = commands.first_where(listed => listed.keys == event.key) else return
    event.prevent_default()
    hand.pick(command.id)
  }

  <div class="damper">
    <label for="damper">"Damper"</label>
    <select
      id="damper"
      aria-describedby="damper-help"
      value={drops_at}
      on.change={hand.set_damper(value)}
      on.keydown={keep_shortcuts(event)}
    >
      for choice in choices {
        <option value="{choice}">{phrases.damper_time(choice)}</option>
      }
    </select>
    <small id="damper-help">
      "Shuts the chimney, to keep the heat in. Too soon, and the room fills with smoke."
    </small>
  </div>
}

pub view Toolbar(site: Worksite) {
  live seconds = site.ms_left.ceil_div(1000)

  <div class="bar" class.with-last-house={game.current.last_house is not none}>
    <div class="tools" role="group" aria-label="Materials">
      for tool in Tool.all {
        <button
          class="tile"
          aria-pressed={hand.tool == tool}
          data-tip={tip(tool)}
          on.click={hand.pick(tool)}
        >
          <kbd aria-hidden="true">"{Int(tool) + 1}"</kbd>
          <b>{label(tool)}</b>
          <small>
            if site.left_of(tool) is some(left) { "{left} left" } else { "take back" }
          </small>
        </button>
      }
    </div>
    if game.current.last_house is some(house) { <LastHouse house={house} site={site}/> }
    <Damper drops_at={site.drops_at}/>
    <p class="countdown" class.urgent={@seconds <= 10}>
      <b role="timer">"{@seconds}"</b>
      <small>
        if hand.has_started { "seconds left" } else { "seconds, from your first touch" }
      </small>
    </p>
    <button class="primary" on.click={game.light()}>
      <Icon name={icons.flame}/>"Light the fire"
    </button>
  </div>
}
