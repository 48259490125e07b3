import ./samples { whole_night }

test "with no fire she freezes all night, and the rice is raw" {
  night = whole_night(plan.shell)
  expect night.minutes_spent(:freezing) == 600 and night.rice() == :raw
}

test "a bare floor scorches her and then freezes her" {
  night = whole_night(samples.square_fire())
  expect night.minutes_spent(:scorched) > 30 and night.mood() == :freezing
  expect night.sleep() < 4 * 60
}

test "over thick stone, the same fire reaches her late, and lasts until dawn" {
  night = whole_night(samples.square_fire_under(4))
  expect night.diary[..90].all(entry => entry.mood != :asleep)
  expect night.sleep() > 7 * 60 and night.mood() == :asleep and night.rice() == :cooked
}

fn heap_under_pot() -> Layout {
  var layout: Layout = copy plan.shell
  samples.fill(edit layout, :clay, (1, 5), (2, 5))
  samples.fill(edit layout, :clay, (1, 8), (2, 10))
  samples.fill(edit layout, :clay, (8, 8), (9, 10))
  samples.fill(edit layout, :log, (3, 6), (7, 10))
  samples.fill(edit layout, :needles, (3, 5), (7, 5))
  layout
}

test "a fire heaped right under the pot burns the rice" {
  expect whole_night(heap_under_pot()).rice() == :burnt
}

test "the rice cooks by the pot's degrees over 25°: 1,500 in all to cook, and 9,000 to burn" {
  var night = Night(:first_frost, heap_under_pot()), total = 0
  while not night.is_over() {
    night.pass_minute()
    total += max(0, night.house.degrees_at(plan.pot_center) - 25)
    expect (night.rice() == :raw) == (total < 1500) and (night.rice() == :burnt) == (total >= 9000)
  }
}

test "a fire that misses the pot leaves her hungry for half of each cozy hour" {
  layout = samples.with_pot_shield(samples.square_fire_under(3))
  night = whole_night(layout)
  expect night.rice() == :raw
  expect night.diary[240..270].all(entry => entry.mood == :hungry)
  expect night.diary[270..300].all(entry => entry.mood == :asleep)
}

test "the same house always gives the same night" {
  expect whole_night(samples.square_fire_under(2)).diary
    == whole_night(samples.square_fire_under(2)).diary
}
