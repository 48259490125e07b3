import ../rules/damper { Setting }
import ../rules/flue
import ../rules/plan { Layout }
import ../rules/samples

fn topics_over(layout: Layout, drops_at: Setting = damper.left_open) -> List<Topic> {
  var tonight = Night(:first_frost, layout, drops_at: drops_at), script = Script()
  while not tonight.is_over() {
    tonight.pass_minute()
    _ = script.cue(tonight)
  }

  script.said
}

test "she tells a fire that was never lit from one that's choked" {
  expect topics_over(plan.shell) == [:unlit, :hunger, :still_cold]
  expect topics_over(samples.square_fire_under(9)) == [:choked, :hunger, :still_cold]
}

test "she's only done underneath if the floor is too thin" {
  thin = topics_over(samples.square_fire())
  expect thin.has(:scorched) and thin.has(:cold_again) and not thin.has(:deep_sleep)
  thick = topics_over(samples.square_fire_under(4))
  expect thick.has(:waiting) and thick.has(:deep_sleep) and not thick.has(:scorched)
}

test "she says nothing of a cave-in that came when the fire was all but out" {
  expect not topics_over(samples.with_slab(samples.late_cave_in(), 2)).has(:choked)
}

test "she goes by the last minute's draft, and so misses a cave-in that came after it" {
  dawn = samples.whole_night(samples.long_fuse())
  expect flue.is_blocked(dawn.house.layout) and dawn.house.has_fuel_to_lose()
  expect not applies(:choked, dawn)
}

test "she has a card about smoke, and doesn't take the damper for a choked flue" {
  drops_at: Setting = each(15, 120, 135)
  topics = topics_over(samples.tumbled_fire_under(2), drops_at: drops_at)
  expect topics.has(:smoke) == (drops_at < 135) and not topics.has(:choked)
}

test "a damper over an unlit fire leaves her first card as it was" {
  topics = topics_over(samples.with_slab(samples.tumbled_logs(), 2), drops_at: 15)
  expect topics == [:unlit, :hunger, :still_cold]
}

test "smoke at 5:45 am gets its card before dawn, even if she has only just spoken" {
  var tonight = Night(:first_frost, samples.long_fuse(), drops_at: 585)
  var script = Script { quiet_until: 630 }
  for _ in 0..599 {
    tonight.pass_minute()
    _ = script.cue(tonight)
  }

  expect script.said == [:smoke]
}
