// What's said about a night once it's over.
import ../rules/night { Night }
import ./hints

pub table Opinion | words: Str {
  sleepless       | "I did not sleep. I used the time to think about you."
  sneeze          | "I have had longer sneezes."
  half_a_night    | "Half a night. You may have half a breakfast."
  slept_worse     | "I have slept worse. There was a war on."
  not_bad         | "Not bad. I shall tell the neighbors I built it."
  persimmon       | "Come here. You may have the persimmon I was hiding."
}

pub table opinion(sleep: Size) -> Opinion {
  0         => :sleepless
  1..=179   => :sneeze
  180..=299 => :half_a_night
  300..=419 => :slept_worse
  420..=494 => :not_bad
  else      => :persimmon
}

// What went wrong, and a hint that's open to this builder. It may not be the best one.
pub fn lesson(tonight: Night) -> Text {
  fault = hints.fault_of(tonight)
  "{fault.words} {hints.hint_for(fault, tonight).words}"
}

// A place on the toasted paper that has earned a name.
pub data Landmark { name: Text, along: Int, degrees: Int }

table name_for(degrees: Int) -> Str {
  ..=14   => "The Frozen Wastes"
  15..=27 => "Cape Goosebump"
  28..=46 => "The Pleasant Plains"
  47..=57 => "Dumpling Bay"
  58..=89 => "The Toasted Hills"
  else    => "Mount Cinder"
}

// The hottest place, and the coolest if that's any different.
pub fn landmarks(hottest: [Size]) -> List<Landmark> {
  claim every place in result {
    hottest.get(place.along) == place.degrees and place.name == name_for(place.degrees)
  }

  claim result.size <= 2 and result.is_empty() == hottest.is_empty()
  claim every degrees in hottest {
    result.first() is some(first)
      and degrees <= first.degrees
      and if result.get(1) is some(second) {
        degrees >= second.degrees and second.name != first.name
      } else {
        name_for(degrees) == first.name
      }
  }

  places = List.filled_by(hottest.size, along => {
    Landmark { name: name_for(hottest[along]), along, degrees: hottest[along] }
  })

  highest = places.max_by(place => place.degrees) else return []
  lowest = places.min_by(place => place.degrees) else return []
  if highest.name == lowest.name { [highest] } else { [highest, lowest] }
}
