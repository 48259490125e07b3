import ./damper { Setting }
import ./plan { Layout }
import ./samples

fn shares_of(layout: Layout, drops_at: Setting) -> List<Size> {
  shares(samples.whole_night(layout, drops_at: drops_at).house) else []
}

test "the sooner the damper drops, the less goes up the chimney, and the more is unburnt" {
  expect shares_of(samples.tumbled_fire_under(2), damper.left_open) == [23, 13, 33, 31, 0]
  expect shares_of(samples.tumbled_fire_under(2), 135) == [26, 14, 16, 35, 9]
  expect shares_of(samples.tumbled_fire_under(2), 120) == [24, 14, 12, 32, 18]
  expect shares_of(samples.tumbled_fire_under(2), 15) == [1, 1, 0, 1, 97]
}

test "a corked chimney leaves it all unburnt, and an empty house has no shares" {
  layout = samples.with_cork(samples.tumbled_fire_under(2))
  expect shares_of(layout, 15) == [0, 0, 0, 0, 100]
  expect shares_of(plan.shell, 15).is_empty()
}

test "spare points go to the largest remainders, and ties to the earlier share" {
  expect as_percents([104, 205, 306, 385, 0], 1000) == [10, 21, 31, 38, 0]
  expect as_percents([0, 1, 0, 1, 1], 3) == [0, 34, 0, 33, 33]
  expect as_percents([1, 1, 1, 1, 2], 6) == [17, 17, 17, 16, 33]
}
