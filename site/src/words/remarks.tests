import ../rules/plan { Layout }
import ../rules/samples

fn topics_over(layout: Layout) -> List<Topic> {
  var tonight = Night(:first_frost, layout), script = Script()
  while not tonight.is_over() {
    tonight.pass_minute()
    _ = script.cue(tonight)
  }

  script.said
}

test "she tells a fire that was never lit from one that's choked" {
  expect topics_over(plan.shell) == [:unlit, :hunger, :still_cold]
  expect topics_over(samples.slab(9)) == [:choked, :hunger, :still_cold]
}

test "she's only done underneath if the floor is too thin" {
  thin = topics_over(samples.bare())
  expect thin.has(:scorched) and thin.has(:cold_again) and not thin.has(:deep_sleep)
  thick = topics_over(samples.slab(4))
  expect thick.has(:waiting) and thick.has(:deep_sleep) and not thick.has(:scorched)
}

test "she says nothing of a cave-in that came when the fire was all but out" {
  expect not topics_over(samples.with_slab(samples.late_cave_in(), 2)).has(:choked)
}
