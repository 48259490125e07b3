// The nights that the tests share.
import ./damper { Setting }
import ./evening { Evening }
import ./gravity
import ./night { Night }

pub fn night_after(
  minutes: Int,
  layout: Layout,
  drops_at: Setting = damper.left_open,
  chosen: Evening = :first_frost,
) -> Night {
  var tonight = Night(chosen, layout, drops_at: drops_at)
  for _ in 0..minutes { tonight.pass_minute() }
  tonight
}

pub fn whole_night(
  layout: Layout,
  drops_at: Setting = damper.left_open,
  chosen: Evening = :first_frost,
) -> Night {
  dawn = night_after(night.length, layout, drops_at: drops_at, chosen: chosen)
  expect dawn.is_over()
  dawn
}

test "the square fire becomes the tumbled one as its corner log falls" {
  var layout: Layout = square_fire()
  expect gravity.settle(edit layout).size == 1 and layout == tumbled_fire()
  expect gravity.settle(edit layout).is_empty()
}
