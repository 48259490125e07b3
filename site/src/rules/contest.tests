import ./plan { Layout }
import ./samples

fn take_turn(edit contest: Contest, name: Str, layout: Layout) {
  contest.call_next()
  contest.start_turn(name)
  for spot in grid.spots {
    if Tool.all.first_where(tool => tool.leaves == layout[spot]) is some(tool) {
      contest.use_tool(tool, spot)
    }
  }

  contest.spend(60_000)
  for _ in 0..600 { contest.pass_minute() }
}

test "the most sleep wins, and equal houses share the win" {
  var contest = Contest(:first_frost)
  take_turn(edit contest, "Hasty", samples.square_fire())
  take_turn(edit contest, "Careful", samples.square_fire_under(4))
  take_turn(edit contest, "Idle", plan.shell)
  take_turn(edit contest, "Copycat", samples.square_fire_under(4))
  expect contest.winners().map(i => contest.turns[i].name) == ["Careful", "Copycat"]
  expect contest.turns.map(turn => rank(contest.turns, turn)) == [3, 1, 4, 1]
}

test "doing a thing twice, or out of turn, changes nothing" {
  var contest = Contest(:great_cold)
  contest.judge()
  contest.start_turn("First")
  contest.light()
  contest.pass_minute()
  before = contest
  contest.start_turn("Second")
  contest.light()
  contest.call_next()
  contest.judge()
  expect contest == before and contest.builder == "First"
}

fn names_for(given: [Str]) -> List<Text> {
  var contest = Contest(:first_frost)
  for name in given { take_turn(edit contest, name, plan.shell) }
  contest.turns.map(turn => turn.name)
}

test "a repeated name gains the lowest number that's free, even if it already ends in one" {
  set_time_limit(2m)
  expect names_for(["Mina 3", "Mina", "Mina", "Mina"]) == ["Mina 3", "Mina", "Mina 2", "Mina 4"]
  expect names_for(["민아", "민아", "민아 2"]) == ["민아", "민아 2", "민아 2 2"]
}

test "the damper can be set until the fire is lit, and is back at Never for the next turn" {
  var contest = Contest(:first_frost)
  contest.set_damper(15)
  contest.start_turn("First")
  expect contest.stage is :building(fresh) and fresh.drops_at == damper.left_open
  contest.set_damper(30)
  contest.set_damper(135)
  contest.spend(60_000)
  for _ in 0..600 {
    contest.set_damper(45)
    contest.pass_minute()
  }

  contest.call_next()
  contest.start_turn("Second")
  expect contest.turns[0].night.drops_at == 135
  expect contest.stage is :building(next) and next.drops_at == damper.left_open
}

// What the button lays for the next builder, who then lights it.
fn take_turn_by_button(edit contest: Contest) -> Layout {
  contest.call_next()
  contest.start_turn("Heir")
  expect contest.stage is :building(site) and site.layout == plan.shell
  contest.lay_last_house()
  contest.light()
  for _ in 0..600 { contest.pass_minute() }
  contest.turns[contest.turns.size - 1].night.built
}

test "a new night keeps the earliest winner's house, as it stood before it burned" {
  set_time_limit(2m)
  var with_fifth_heap: Layout = samples.tumbled_fire_under(2)
  samples.fill(edit with_fifth_heap, :needles, (30, 10), (30, 10))
  var contest = Contest(:first_frost)
  take_turn(edit contest, "Hasty", samples.tumbled_fire_under(1))
  take_turn(edit contest, "Mina", with_fifth_heap)
  take_turn(edit contest, "Joon", samples.tumbled_fire_under(2))
  expect contest.turns.map(turn => turn.night.sleep()) == [359, 406, 406]
  expect contest.new_night(each(Evening.all)).last_house
    == WinningHouse { builder: "Mina", layout: with_fifth_heap }
}

test "every builder gets last night's house, and tonight's winner is kept only for the next night" {
  set_time_limit(2m)
  var first = Contest(:first_frost)
  expect take_turn_by_button(edit first) == plan.shell
  take_turn(edit first, "Mina", samples.tumbled_fire_under(1))
  var second = first.new_night(:first_frost)
  expect take_turn_by_button(edit second) == samples.tumbled_fire_under(1)
  take_turn(edit second, "Joon", samples.tumbled_fire_under(2))
  expect take_turn_by_button(edit second) == samples.tumbled_fire_under(1)
  expect second.new_night(:first_frost).last_house
    == WinningHouse { builder: "Joon", layout: samples.tumbled_fire_under(2) }
}

test "last night's house isn't laid out of turn, and is forgotten after a night that the cat won" {
  var first = Contest(:first_frost)
  take_turn(edit first, "Mina", samples.tumbled_fire_under(2))
  var second = first.new_night(:first_frost)
  second.lay_last_house()
  second.start_turn("Idle")
  second.light()
  lit = second
  second.lay_last_house()
  expect second == lit
  for _ in 0..600 { second.pass_minute() }
  expect second.turns[0].night.built == plan.shell
  expect second.new_night(:first_frost).last_house is none
}

test "on The Lean Winter, part of a thick floor still gives her sleep" {
  set_time_limit(2m)
  (evening, layers, won_with, sleep) = each(
    (Evening.first_frost, 4, 479, 313),
    (:first_frost, 3, 456, 260),
    (:first_frost, 2, 406, 255),
    (:great_cold, 5, 440, 438),
  )

  var first = Contest(evening)
  take_turn(edit first, "Mina", samples.tumbled_fire_under(layers))
  expect first.turns[0].night.sleep() == won_with

  var second = first.new_night(:lean_winter)
  second.start_turn("Joon")
  second.lay_last_house()
  for _ in 0..50 { second.settle(false) }
  second.light()
  for _ in 0..600 { second.pass_minute() }
  expect second.turns[0].night.sleep() == sleep
}
