import ./plan { Layout }
import ./samples

fn take_turn(edit contest: Contest, name: Str, layout: Layout) {
  contest.call_next()
  contest.start_turn(name)
  for spot in grid.spots {
    if Tool.all.first_where(tool => tool.leaves == layout[spot]) is some(tool) {
      contest.use_tool(tool, spot)
    }
  }

  contest.spend(60_000)
  for _ in 0..600 { contest.pass_minute() }
}

test "the most sleep wins, and equal houses share the win" {
  var contest = Contest(:first_frost)
  take_turn(edit contest, "Hasty", samples.bare())
  take_turn(edit contest, "Careful", samples.slab(4))
  take_turn(edit contest, "Idle", plan.shell)
  take_turn(edit contest, "Copycat", samples.slab(4))
  expect contest.winners().map(i => contest.turns[i].name) == ["Careful", "Copycat"]
  expect contest.turns.map(turn => rank(contest.turns, turn)) == [3, 1, 4, 1]
}

test "doing a thing twice, or out of turn, changes nothing" {
  var contest = Contest(:great_cold)
  contest.judge()
  contest.start_turn("First")
  contest.light()
  contest.pass_minute()
  before = contest
  contest.start_turn("Second")
  contest.light()
  contest.call_next()
  contest.judge()
  expect contest == before and contest.builder == "First"
}

fn names_for(given: [Str]) -> List<Text> {
  var contest = Contest(:first_frost)
  for name in given { take_turn(edit contest, name, plan.shell) }
  contest.turns.map(turn => turn.name)
}

test "a repeated name gains the lowest number that's free, even if it already ends in one" {
  set_time_limit(2m)
  expect names_for(["Mina 3", "Mina", "Mina", "Mina"]) == ["Mina 3", "Mina", "Mina 2", "Mina 4"]
  expect names_for(["민아", "민아", "민아 2"]) == ["민아", "민아 2", "민아 2 2"]
}

test "the damper can be set until the fire is lit, and is back at Never for the next turn" {
  var contest = Contest(:first_frost)
  contest.set_damper(15)
  contest.start_turn("First")
  expect contest.stage is :building(fresh) and fresh.drops_at == damper.left_open
  contest.set_damper(30)
  contest.set_damper(135)
  contest.spend(60_000)
  for _ in 0..600 {
    contest.set_damper(45)
    contest.pass_minute()
  }

  contest.call_next()
  contest.start_turn("Second")
  expect contest.turns[0].night.drops_at == 135
  expect contest.stage is :building(next) and next.drops_at == damper.left_open
}
