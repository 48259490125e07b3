import ../rules/grandmother { Floor }

test "the picture catches up with the rules, and leaves her the right way up" {
  floor: Floor = List.filled_by(36, along => if along < 5 { 37 } else { 0 })
  var her = Grandmother(), cast = Cast(), was_towed = false
  for _ in 0..60 {
    her.roll(floor)
    cast.follow(her, 0.1)
    was_towed = was_towed or cast.is_cat_towed
  }

  expect cast.x.round() == 365.0 and cast.cat_x.round() == 453.0
  expect cast.angle < -6.0 and cast.angle.cos() > 0.999
  expect was_towed and not cast.is_cat_towed
}
