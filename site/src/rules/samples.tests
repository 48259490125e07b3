// The nights that the tests share.
import ./damper { Setting }
import ./evening { Evening }
import ./night { Night }

pub fn night_after(
  minutes: Int,
  layout: Layout,
  drops_at: Setting = damper.left_open,
  chosen: Evening = :first_frost,
) -> Night {
  var tonight = Night(chosen, layout, drops_at: drops_at)
  for _ in 0..minutes { tonight.pass_minute() }
  tonight
}

pub fn whole_night(
  layout: Layout,
  drops_at: Setting = damper.left_open,
  chosen: Evening = :first_frost,
) -> Night {
  dawn = night_after(night.length, layout, drops_at: drops_at, chosen: chosen)
  expect dawn.is_over()
  dawn
}
