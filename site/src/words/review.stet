// What's said about a night once it's over.
import ../rules/night { Night }

pub table opinion(sleep: Size) -> Str {
  0         => "I did not sleep. I used the time to think about you."
  1..=179   => "I have had longer sneezes."
  180..=299 => "Half a night. You may have half a breakfast."
  300..=419 => "I have slept worse. There was a war on."
  420..=494 => "Not bad. I shall tell the neighbors I built it."
  else      => "Come here. You may have the persimmon I was hiding."
}

// The one change that would have helped most.
pub fn lesson(tonight: Night) -> Str {
  house = tonight.house
  unburnt = house.fire.unburnt.sum()
  too_hot = tonight.minutes_spent(:scorched) + tonight.minutes_spent(:sweltering)
  if house.is_choked() {
    return "The flue was blocked. Leave a path from the hearth’s mouth to the chimney."
  }

  if unburnt == house.laid {
    return "Nothing caught. The match only lights pine needles in the hearth."
  }

  if 3 * unburnt > house.laid {
    return "Much of the wood never burned. Logs must touch the needles, or each other."
  }

  if tonight.rice() == :raw {
    return "The rice stayed raw. Burn more logs right under the pot."
  }

  if too_hot > 30 {
    return "The floor ran too hot. Try thicker stone where it’s darkest, or fewer logs."
  }

  if tonight.mood() is :chilly | :freezing {
    return "The floor was cold at dawn. Burn more wood, and pack stone right up to the floor."
  }

  if tonight.rice() == :burnt {
    return "The rice burned. Spread the logs out from under the pot."
  }

  "She lay awake until the heat arrived. One thin patch of floor would reach her sooner."
}

// A place on the toasted paper that has earned a name.
pub data Landmark { name: Text, along: Int, degrees: Int }

table name_for(degrees: Int) -> Str {
  ..=14   => "The Frozen Wastes"
  15..=27 => "Cape Goosebump"
  28..=46 => "The Pleasant Plains"
  47..=57 => "Dumpling Bay"
  58..=89 => "The Toasted Hills"
  else    => "Mount Cinder"
}

// The hottest place, and the coolest if that's any different.
pub fn landmarks(hottest: [Size]) -> List<Landmark> {
  places = List.filled_by(hottest.size, along => {
    Landmark { name: name_for(hottest[along]), along, degrees: hottest[along] }
  })

  highest = places.max_by(place => place.degrees) else return []
  lowest = places.min_by(place => place.degrees) else return []
  if highest.name == lowest.name { [highest] } else { [highest, lowest] }
}
