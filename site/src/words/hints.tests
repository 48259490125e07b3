import random
import ../rules/evening { Evening }
import ../rules/grandmother
import ../rules/samples { whole_night }
import ../rules/worksite { Tool, Worksite }
import ./review { lesson }

fn lesson_of(layout: Layout) -> Text { lesson(whole_night(layout)).cut('.').0 }

fn asks_for_wood(words: Str) -> Bool { asks_for(:logs, words) }
fn asks_for_packing(words: Str) -> Bool { words.contains("up to the floor") }

test "the lesson names the mistake" {
  expect lesson_of(plan.shell) == "Nothing caught"
  expect lesson_of(samples.square_fire_under(9)) == "The flue was blocked"
  expect lesson_of(samples.square_fire()) == "The floor ran too hot"

  var layout: Layout = copy plan.shell
  layout[grid.at(2, 10)] = :needles
  expect lesson_of(layout) == "The rice stayed raw"
  layout[grid.at(6, 10)] = :log
  expect lesson_of(layout) == "Much of the wood never burned"
}

test "a lean winter's builder who followed the chalk isn't asked for more wood, or for packing" {
  var layout: Layout = copy plan.shell
  samples.fill(edit layout, :stone, (13, 1), (48, 2))
  samples.fill(edit layout, :clay, (13, 3), (48, 3))
  samples.fill(edit layout, :log, (1, 10), (9, 10))
  samples.fill(edit layout, :log, (1, 9), (8, 9))
  samples.fill(edit layout, :needles, (1, 7), (7, 8))
  words = lesson(whole_night(layout, chosen: :lean_winter))
  expect words.starts_with("The floor was cold at dawn. ")
  expect not asks_for_wood(words) and not asks_for_packing(words)
}

test "a packed floor that used the whole woodpile isn't asked for either" {
  tonight = whole_night(samples.square_fire_under(3))
  words = lesson(tonight)
  expect tonight.sleep() == 7 * 60 + 36 and words.starts_with("The floor was cold at dawn. ")
  expect not asks_for_wood(words) and not asks_for_packing(words)
}

test "a packed floor with logs to spare is asked only for wood" {
  var layout: Layout = copy plan.shell
  samples.fill(edit layout, :stone, (13, 1), (48, 3))
  samples.fill(edit layout, :clay, (13, 4), (48, 4))
  samples.fill(edit layout, :log, (1, 9), (9, 10))
  samples.fill(edit layout, :needles, (2, 8), (5, 8))
  tonight = whole_night(layout)
  expect tonight.sleep() == 4 * 60 + 8
  expect asks_for_wood(lesson(tonight)) and not asks_for_packing(lesson(tonight))
}

test "a gap under the floor, with no logs to spare, is only asked to be packed" {
  var layout: Layout = samples.square_fire()
  samples.fill(edit layout, :stone, (13, 2), (48, 3))
  samples.fill(edit layout, :clay, (13, 4), (48, 4))
  tonight = whole_night(layout)
  expect tonight.sleep() == 5 * 60 + 37
  expect asks_for_packing(lesson(tonight)) and not asks_for_wood(lesson(tonight))
}

test "raw rice over the whole woodpile isn't blamed on too few logs" {
  layout = samples.with_pot_shield(samples.square_fire_under(3))
  tonight = whole_night(layout)
  expect tonight.sleep() == 4 * 60 + 21
  expect lesson(tonight).starts_with("The rice stayed raw. ") and not asks_for_wood(lesson(tonight))
}

test "a corked chimney is called a blocked flue" {
  layout = samples.with_cork(samples.square_fire_under(3))
  tonight = whole_night(layout)
  expect tonight.sleep() == 0 and lesson(tonight).starts_with("The flue was blocked. Leave a path")
}

test "needles that were walled into the hearth are to be dug free" {
  var layout: Layout = copy plan.shell
  layout[grid.at(5, 10)] = :needles
  samples.fill(edit layout, :clay, (4, 9), (6, 10))
  expect lesson(whole_night(layout)).starts_with("Nothing caught. Dig the pine needles free")
}

test "stray needles aren't called unburnt wood" {
  var layout: Layout = copy plan.shell
  layout[grid.at(5, 10)] = :needles
  samples.fill(edit layout, :needles, (20, 10), (26, 10))
  expect lesson_of(layout) == "The rice stayed raw"
}

test "a builder whose flue caved in isn't told to leave a path" {
  var layout: Layout = samples.square_fire_under(3)
  samples.fill(edit layout, :clay, (7, 7), (8, 7))
  samples.fill(edit layout, :stone, (7, 2), (9, 7))
  tonight = whole_night(layout)
  expect percent_left(tonight) == 5.0 and lesson(tonight).starts_with("She lay awake")

  // Two stray logs take what's left past a tenth.
  layout.swap(grid.at(1, 8), grid.at(30, 10))
  layout.swap(grid.at(2, 8), grid.at(31, 10))
  expect lesson(whole_night(layout)).starts_with("The flue was blocked. Something fell into it")
}

fn percent_left(tonight: Night) -> F64 {
  (100.0 * F64(tonight.house.fire.unburnt.sum()) / F64(tonight.house.laid)).round()
}

test "a cave-in that kept the heat in isn't blamed" {
  tonight = whole_night(samples.with_slab(samples.late_cave_in(), 2))
  expect tonight.house.was_choked_last_minute() and percent_left(tonight) == 2.0
  expect tonight.sleep() == 8 * 60 + 40
  expect lesson(tonight).starts_with("She lay awake until the heat arrived.")
}

test "a late cave-in doesn't hide that a bare floor ran too hot" {
  tonight = whole_night(samples.late_cave_in())
  expect tonight.house.was_choked_last_minute() and percent_left(tonight) == 2.0
  expect tonight.sleep() == 4 * 60 + 19
  expect lesson(tonight).starts_with("The floor ran too hot.")
}

test "a cave-in is passed over with 7% of the fuel left, and blamed with 11%" {
  var layout: Layout = samples.with_slab(samples.late_cave_in(), 2)
  for column in 2..=5 { layout[grid.at(column, 7)] = :air }
  layout[grid.at(1, 7)] = :needles
  samples.fill(edit layout, :stone, (6, 6), (7, 7))
  later = whole_night(layout)
  expect later.house.was_choked_last_minute()
    and percent_left(later) == 7.0
    and later.sleep() == 7 * 60 + 54
  expect lesson(later).starts_with("She lay awake until the heat arrived.")

  samples.fill(edit layout, :stone, (5, 6), (5, 7))
  sooner = whole_night(layout)
  expect percent_left(sooner) == 11.0 and sooner.sleep() == 4 * 60 + 4
  expect lesson(sooner).starts_with("The flue was blocked. Something fell into it")
}

test "a cave-in in the night's last minute is blamed, if it leaves a fifth of the fuel" {
  tonight = whole_night(samples.long_fuse())
  expect not tonight.house.was_choked_last_minute() and is_blocked(tonight.house.layout)
  expect percent_left(tonight) == 19.0
  expect lesson(tonight).starts_with("The flue was blocked. Something fell into it")
}

test "a corked chimney is blamed even if no fuel was laid" {
  layout = samples.with_cork(plan.shell)
  tonight = whole_night(layout)
  expect tonight.sleep() == 0 and lesson(tonight).starts_with("The flue was blocked. Leave a path")
}

test "stone and logs that were all put in the wrong place are to be moved" {
  var layout: Layout = samples.square_fire()
  samples.fill(edit layout, :stone, (13, 8), (48, 10))
  samples.fill(edit layout, :stone, (15, 7), (46, 7))
  samples.fill(edit layout, :stone, (25, 6), (34, 6))
  tonight = whole_night(layout)
  expect lesson(tonight) == "The floor was cold at dawn. Move the stone right up to the floor."
  expect hint_for(:too_hot, tonight).words.starts_with("Move some stone")

  layout = plan.shell
  samples.fill(edit layout, :log, (10, 9), (24, 10))
  samples.fill(edit layout, :clay, (8, 9), (9, 10))
  samples.fill(edit layout, :needles, (9, 8), (22, 8))
  expect lesson(whole_night(layout)) == "The rice stayed raw. Move the fire right under the pot."
}

fn lesson_at(drops_at: Setting, layout: Layout) -> Text {
  lesson(whole_night(layout, drops_at: drops_at))
}

test "after smoke the damper is the lesson, even with raw rice and unburnt wood" {
  expect lesson_at(each(15, 120), samples.tumbled_fire_under(2))
    == "The damper dropped too soon. Set it later, or not at all."
}

test "a damper that made no smoke isn't blamed, and isn't called a blocked flue" {
  expect lesson_at(135, samples.tumbled_fire_under(2))
    .starts_with("She lay awake until the heat arrived.")
  expect lesson_at(15, samples.with_slab(samples.tumbled_logs(), 2)).starts_with("Nothing caught.")
  expect lesson_at(15, plan.shell).starts_with("Nothing caught.")
}

test "a corked chimney is still the lesson under a damper" {
  layout = samples.with_cork(samples.tumbled_fire_under(2))
  expect lesson_at(15, layout).starts_with("The flue was blocked. Leave a path")
}

test "a cold dawn calls for the damper, unless no earlier setting was safe" {
  wanted = "The floor was cold at dawn. Drop the damper as the fire dies down."
  expect lesson_at(damper.left_open, samples.tumbled_fire_under(2)) == wanted
  expect lesson_at(150, samples.tumbled_fire_under(1)) == wanted
  expect lesson_at(135, samples.tumbled_fire_under(1))
    == "The floor was cold at dawn. Narrow a wide part of the flue with more clay, to slow the fire."
}

test "the damper takes the place of moving clay too" {
  var layout: Layout = samples.tumbled_fire_under(1)
  samples.fill(edit layout, :clay, (14, 9), (45, 10))
  expect worksite.amount(layout, :clay) == 100
  expect hint_for(:cold_dawn, whole_night(layout)) == :drop_damper

  // With four logs out of its reach, the fire is never down to a tenth.
  for i in 0..4 { layout.swap(grid.at(5 + i, 8), grid.at(30 + i, 8)) }
  expect hint_for(:cold_dawn, whole_night(layout)) == :move_clay
}

// Works up from the bottom of a box, for as long as the pile lasts.
fn work(edit site: Worksite, tool: Tool, from: (Int, Int), to: (Int, Int)) {
  for row in reverse from.1..=to.1 {
    for column in from.0..=to.0 {
      if grid.find(column, row) is some(spot) { site.use_tool(tool, spot) }
    }
  }
}

// A shelf, some stone and a fire, and then a few whims. Each pile is often used up.
fn any_site(chosen: Evening, seed: u32) -> Worksite {
  var dice = random.new(seed), site = Worksite(chosen.supplies())
  shelf = 2 + dice.below(5)
  work(edit site, :clay, (13, shelf), (48, min(7, shelf + dice.below(3))))
  work(edit site, :stone, (13, 1 + dice.below(2)), (48, shelf))
  top_of_fire = 7 + dice.below(4)
  work(edit site, :logs, (1, top_of_fire), (9, 10))
  work(edit site, :needles, (1, top_of_fire - 2), (dice.below(10), top_of_fire - 1))
  for _ in 0..dice.below(4) {
    (column, row) = (dice.below(5) * dice.below(14), dice.below(11))
    tool = Tool.all[dice.below(5)]
    work(edit site, tool, (column, row), (column + dice.below(12), row + dice.below(2)))
  }

  for _ in 0..grid.rows { site.settle(false) }
  site
}

// This reads the words as a builder would, and checks them against the piles on the toolbar.
test "no house is asked for what it used up, or to close a gap that it didn't leave" (seed: u32) {
  set_time_limit(2m)
  for chosen in Evening.all {
    site = any_site(chosen, seed)
    words = lesson(whole_night(site.layout, chosen: chosen)).lower_ascii()
    expect words.cut_text(". ").1 is some(suggestion) and not suggestion.is_blank()
    for tool in Tool.all { expect site.left_of(tool) != 0 or not asks_for(tool, words) }

    expect has_gap(site.layout) or not asks_for_packing(words)
  }
}

test "what's said of a house is true, and doesn't ask for what was already done" (seed: u32) {
  set_time_limit(2m)
  chosen = Evening.all[seed % 3]
  built = any_site(chosen, seed).layout
  tonight = whole_night(built, chosen: chosen)
  (words, dawn) = (lesson(tonight), tonight.house)
  under_her = grandmother.warmth_at(dawn.floor(), tonight.grandmother.place)
  (left, laid) = (dawn.fire.unburnt.sum(), built.sum(material => fire.heat_held_by(material)))
  expect words.contains("flue was blocked")
    == (is_blocked(dawn.layout) and (left == laid or left > laid / 10))
  for (phrase, is_so) in [
    ("Leave a path", is_blocked(built)),
    ("Something fell", not is_blocked(built)),
    ("Nothing caught", dawn.heats.sum() == 0),
    ("match only lights", not grid.spots.any(spot => fire.takes_match(built, spot))),
    ("needles free", grid.spots.any(spot => fire.takes_match(built, spot))),
    ("wood never burned", dawn.layout.has(:log)),
    ("rice stayed raw", tonight.rice() == :raw),
    ("rice burned", tonight.rice() == :burnt),
    ("out from under the pot", grid.spots.any(spot => is_log_below_pot(built, spot))),
    ("too hot", tonight.hottest.any(degrees => degrees > 46)),
    ("cold at dawn", under_her < 28),
    ("until the heat arrived", tonight.diary[0].mood != :asleep and under_her >= 28),
    ("patch of floor", not has_gap(built)),
  ] {
    expect is_so or not words.contains(phrase)
  }
}

test "following the hint to drop the damper sooner needn't smoke her out" (seed: u32) {
  set_time_limit(2m)
  chosen = Evening.all[seed % 3]
  (built, drops_at) = (any_site(chosen, seed).layout, damper.settings[8 + seed / 3 % 32])
  tonight = whole_night(built, drops_at: drops_at, chosen: chosen)
  if hint_for(:cold_dawn, tonight) == :drop_damper {
    sooner = whole_night(built, drops_at: drops_at - 15, chosen: chosen)
    expect sooner.minutes_spent(:coughing) == 0 and percent_left(sooner) <= 10.0
  }
}

// The claim on `hint_for` goes by these lists.
test "every hint lists what its words ask for" {
  hint = each(Hint.all)
  words = hint.words.lower_ascii()
  expect asks_for(:logs, words) == hint.needs.has(:spare_logs)
  expect asks_for(:stone, words) == hint.needs.has(:spare_stone)
  expect asks_for(:clay, words) == hint.needs.has(:spare_clay)
  expect asks_for_packing(words) == hint.needs.has(:gap) and not asks_for(:needles, words)
}

fn asks_for(tool: Tool, words: Str) -> Bool { requests_for(tool).any(ask => words.contains(ask)) }

// These three are the tests' own, so that a slip in the code's versions would show.
fn is_blocked(layout: Layout) -> Bool { not flue.draws(flue.find_vented(layout)) }

fn has_gap(built: Layout) -> Bool { built[grid.at(13, 1)..=grid.at(48, 1)].has(:air) }

fn is_log_below_pot(built: Layout, spot: grid.Spot) -> Bool {
  built[spot] == :log and 3 <= grid.column_of(spot) <= 7
}

table requests_for(tool: Tool) -> List<Text> {
  :logs    => ["more wood", "more logs"]
  :stone   => ["more stone", "thicker stone", "pack stone"]
  :clay    => ["more clay"]
  :needles => ["more needles", "more pine needles"]
  :dig     => []
}
