// Where she and the cat end up, given the degrees in each square of the floor.
fn settles(degrees: fn(Int) -> Int) -> (Int, Int) {
  floor: Floor = List.filled_by(plan.floor_width, along => degrees(along))
  var grandmother = Grandmother()
  for _ in 0..50 { grandmother.roll(floor) }
  (grandmother.place, grandmother.cat)
}

test "she rolls toward warmth, towing the cat" {
  expect settles(along => 72 - 2 * along) == (18, 22)
  expect settles(along => if along < 5 { 35 } else { 0 }) == (2, 6)
}

test "she rolls away from scorching, right over the cat" {
  expect settles(along => if along < 31 { 90 } else { 37 }) == (33, 29)
}

test "she won't cross a scorching stretch, however nice it is beyond" {
  expect settles(along => if along < 5 { 37 } else if along < 10 { 200 } else { 20 }) == (20, 24)
}

test "she stays put on an even floor" {
  expect settles(_ => 0) == (20, 24) and settles(_ => 99) == (20, 24)
}

test "she's cozy from 28° to 46°" {
  expect [27, 28, 46, 47].map(feel_of) == [:chilly, :cozy, :cozy, :sweltering]
}

type Scorch = Int where 58 <= it <= 400
type Coziness = Int where 28 <= it <= 46

test "she crosses a scorching floor to its one cozy patch, wherever it is" (
  haven: Place,
  there: Coziness,
  elsewhere: Scorch,
) {
  floor: Floor = List.filled_by(36, along => if (along - haven).abs() <= 2 {
    Int(there)
  } else {
    Int(elsewhere)
  })

  // She may stop short of it, where the floor is better still, or only one degree worse.
  expect (warmth_at(floor, settles(along => floor[along]).0) - 37).abs() <= (there - 37).abs() + 1
}

test "she stirs for two degrees, but not for one that would leave her feeling the same" {
  expect settles(along => if along < 5 { 32 } else { 30 }).0 == 4
  expect settles(along => if along < 5 { 31 } else { 30 }).0 == 20
}

test "she doesn't lie awake one degree short of a place where she'd sleep" {
  expect settles(along => if along < 5 { 28 } else { 27 }).0 == 2
  expect settles(along => if along < 5 { 46 } else { 47 }).0 == 6
}

test "she gets off a scorching place, even for one degree, or to freeze" {
  expect settles(along => if along < 5 { 56 } else { 58 }).0 == 6
  expect settles(along => if along < 5 { 57 } else { 58 }).0 == 6
  expect settles(along => if along == 20 { 290 } else { 0 }).0 == 23
}
