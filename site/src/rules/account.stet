// Where the heat of the fuel went, in whole percentages.
import ./house { House }

pub type Share = room | rice | chimney | in_house | unburnt

// Some amount for each share, in the order above.
pub type Amounts = List<Size> where it.size == 5

// Returns none if no fuel was laid.
pub fn shares(dawn: House) -> Amounts? {
  claim (result is none) == (dawn.laid == 0)

  // The shares add up to 100, and each is less than a point from the truth.
  claim if result is some(percents) {
    percents.sum() == 100
      and is_near(percents[Int(Share.room)], dawn.to_room, dawn.laid)
      and is_near(percents[Int(Share.rice)], dawn.to_rice, dawn.laid)
      and is_near(percents[Int(Share.chimney)], dawn.wasted, dawn.laid)
      and is_near(percents[Int(Share.in_house)], dawn.heats.sum(), dawn.laid)
      and is_near(percents[Int(Share.unburnt)], dawn.fire.unburnt.sum(), dawn.laid)
  }

  if dawn.laid == 0 { return none }
  parts: Amounts = [dawn.to_room, dawn.to_rice, dawn.wasted, dawn.heats.sum(), dawn.unburnt_heat()]
  as_percents(parts, dawn.laid)
}

spec fn is_near(percent: Int, part: Int, whole: Int) -> Bool {
  (percent * whole - 100 * part).abs() < whole
}

fn as_percents(parts: Amounts, whole: Int) -> Amounts {
  proved require whole > 0 and parts.sum() == whole
  claim result.sum() == 100
  claim every i in 0..5 { is_near(result[i], parts[i], whole) }

  // Each is rounded down. The spare points go to the largest remainders, with ties in order.
  claim every i in 0..5 { 0 <= result[i] - 100 * parts[i] / whole <= 1 }
  claim every i in 0..5 {
    every j in 0..5 {
      if result[i] > 100 * parts[i] / whole and result[j] == 100 * parts[j] / whole {
        (gained, passed_over) = (100 * parts[i] % whole, 100 * parts[j] % whole)
        gained > passed_over or (gained == passed_over and i < j)
      }
    }
  }

  floors = List.filled_by(5, i => 100 * parts[i] / whole)
  remainders = List.filled_by(5, i => 100 * parts[i] % whole)
  spare = 100 - floors.sum()

  prove every i in 0..5 { floors[i] * whole + remainders[i] == 100 * parts[i] }

  // What rounding down left over comes to just the spare points.
  prove remainders.sum() == spare * whole
  points = spare_points(remainders, spare, whole)
  List.filled_by(5, i => floors[i] + points[i])
}

// Says of each share whether it gains a point, as a 1 or a 0.
fn spare_points(remainders: [Int], spare: Int, whole: Int) -> List<Int> {
  proved require remainders.size == 5 and remainders.sum() == spare * whole
  proved require every i in 0..5 { 0 <= remainders[i] < whole }
  claim result.size == 5 and result.sum() == spare
  claim every i in 0..5 { result[i] == 0 or (result[i] == 1 and remainders[i] > 0) }
  claim every i in 0..5 {
    every j in 0..5 {
      if result[i] > result[j] { comes_before(remainders, i, j) }
    }
  }

  prove 0 <= spare < 5
  List.filled_by(5, i => if place_in_line(remainders, i) < spare { 1 } else { 0 })
}

// How many shares have a better right to a spare point than this one.
fn place_in_line(remainders: [Int], share: Int) -> Int {
  [0, 1, 2, 3, 4].count(other => comes_before(remainders, other, share))
}

fn comes_before(remainders: [Int], first: Int, second: Int) -> Bool {
  remainders[first] > remainders[second]
    or (remainders[first] == remainders[second] and first < second)
}
