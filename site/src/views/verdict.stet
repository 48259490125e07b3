// The card that names the winner, with everyone's paper laid out for comparison.
import browser
import fields
import extra/data_table
import ../picture/ink { Pen }
import ../picture/paper
import ../picture/travels
import ../rules/contest { Contest }
import ../state/game
import ../state/trailer
import ../words/phrases
import ./title_card { TitleCard }

pub data Standing { turn: Int, rank: Int, name: Text, sleep: Int, rice: Text, drops_at: Int }
pub Standing is fields.Fields

fn standings(played: Contest) -> List<Standing> {
  List.filled_by(played.turns.size, i => {
    turn = played.turns[i]
    Standing {
      turn: i,
      rank: contest.rank(played.turns, turn),
      name: turn.name,
      sleep: turn.night.sleep(),
      rice: turn.night.rice().name,
      drops_at: turn.night.drops_at,
    }
  })
}

fn pronouncement(played: Contest) -> Text {
  names = played.winners().map(i => played.turns[i].name)
  if played.turns.all(turn => turn.night.sleep() == 0) {
    return "My favorite grandchild is the cat."
  }

  if names.size == 1 { return "I have no favorites. It is {names[0]}." }
  "{names.join(" and ")} may share the persimmon."
}

// A turn's small picture runs from the top of her travels to the bottom of the paper.
const paper_scale = 0.5
const paper_width: Int = in_pixels(paper.width)
const paper_height: Int = in_pixels(paper.bottom - travels.top)

fn in_pixels(length: F64) -> Int {
  (paper_scale * length).ceil().to_int() else panic("the picture's lengths are finite")
}

fn draw_paper(pen: Pen, turn: Int) {
  pen.translate(-paper.left, -travels.top)
  tonight = game.current.turns[turn].night
  travels.draw(pen, tonight.diary)
  paper.draw(pen, tonight.hottest)
}

pub view Verdict() {
  live columns = [
    data_table.column("rank", "Place", width: 88, cell_class: "place-column"),
    data_table.column("name", "Name", cell_class: "name-column"),
    data_table.column("sleep", "Sleep", cell_class: "sleep-column"),
    data_table.column("rice", "Rice", cell_class: "rice-column"),
    data_table.column("drops_at", "Damper", cell_class: "damper-column"),
    data_table.column("turn", "Floor", sortable: false, width: 200, cell_class: "floor-column"),
  ]
  live results = data_table.table(
    standings(game.current),
    row => "{row.turn}",
    @columns,
    default_sort: "rank",
    is_paged: false,
  )

  <TitleCard>
    <h2>"“{pronouncement(game.current)}”"</h2>
    <data_table.Table table={@results} label="Standings" class="standings">
      view cell(row, field) {
        match field {
          "sleep" => "{phrases.span(row.sleep)}"
          "drops_at" => "{phrases.damper_time(game.current.turns[row.turn].night.drops_at)}"
          "turn" => <canvas
            key={row.turn}
            width={paper_width}
            height={paper_height}
            role="img"
            aria-label="{row.name}’s toasted paper"
            on.mount={ink.draw_still(element, paper_scale, draw_paper(_, row.turn))}
          ></canvas>
          else => "{@results.cell_text(row, field)}"
        }
      }
    </data_table.Table>
    <div class="row">
      <button on.click={game.call_next()}>"Another challenger"</button>
      <button class="primary" on.click={trailer.set_showing(true)}>"A new night"</button>
    </div>
  </TitleCard>
}
