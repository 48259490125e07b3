// One night, from the match to the dawn. Nothing here takes any help from the builder.
import ./damper { Setting }
import ./evening { Evening }
import ./fire
import ./grandmother { Floor, Grandmother, Place }
import ./grid { Spot }
import ./house { House }
import ./plan { Layout }

// The night runs from eight in the evening until six in the morning.
pub const length = 600
pub const supper_time = 120

pub type Rice = raw | cooked | burnt

// The rice gains a point for each degree over this, each minute.
const simmer_degrees = 25

table rice_at(points: Size) -> Rice {
  ..=1499     => :raw
  1500..=8999 => :cooked
  else        => :burnt
}

// Burnt rice keeps her up for this many minutes.
const smell_lasts = 45

// So does smoke, for this many.
pub const smoke_lasts = 60

pub type Mood =
  | asleep
  | freezing
  | chilly
  | sweltering
  | scorched
  | hungry
  | smelling_rice
  | coughing

// Where she spent one minute, and how.
pub data Entry { place: Place, mood: Mood }

pub type Night {
  pub readonly evening: Evening,
  // The house as its builder left it, before anything burned or fell.
  pub readonly built: Layout,
  pub readonly drops_at: Setting,
  pub readonly house: House,
  pub readonly grandmother: Grandmother = Grandmother(),
  pub readonly diary: List<Entry> = [],
  // The most degrees that each square of the floor has reached, which is what toasts its paper.
  pub readonly hottest: Floor = List.filled(plan.floor_width, 0),
  // Whether the room filled with smoke as the damper dropped.
  pub readonly has_smoked: Bool = false,
  // The first minute on the clock when a tenth or less of the fuel was left, if any was laid.
  pub readonly died_down_at: Size? = none,
  rice_points: Size = 0,
  minutes_burnt: Size = 0,
}
  // Nothing changes after dawn.
  claim @diary.size <= length
  claim every method {
    if old @diary.size == length { identical(self, old self) }
  }
  // What has happened stays as it was, and rice never uncooks.
  claim every method {
    @evening == old @evening and @built == old @built and @diary[..old @diary.size] == old @diary
  }
  claim every method { Int(@rice()) >= Int(old @rice()) }
  // The fuel that was laid is the heat in the builder's logs and needles together.
  claim @house.laid == @built.sum(material => fire.heat_held_by(material))
  // The fire has a time for dying down exactly if it's down to a tenth. That's read off the clock
  // as it happens, and then stays.
  claim if @died_down_at is some(minute) { 0 < minute <= @diary.size }
  claim (@died_down_at is not none)
    == (@house.laid > 0 and 10 * @house.fire.unburnt.sum() <= @house.laid)
  claim every method {
    @died_down_at == old @died_down_at
      or (old @died_down_at is none and @died_down_at == some(@diary.size))
  }
  // The chimney is shut from the damper's time until dawn, and that time never changes.
  claim @house.is_shut == (@diary.size > @drops_at)
  claim every method { @drops_at == old @drops_at }
  // Only the damper makes smoke, and never from a fire that was down to a tenth.
  claim if @has_smoked {
    @house.is_shut and 10 * @house.fire.unburnt.sum() > @house.laid
  }

pub fn Night.new(evening: Evening, layout: Layout, drops_at: Setting = damper.left_open) -> Night {
  claim result.drops_at == drops_at
  claim result.diary.is_empty() and result.house.heats.sum() == 0
  claim result.rice() == :raw and result.minutes_burnt == 0
  claim every degrees in result.hottest { degrees == 0 }

  Night { evening, built: layout, drops_at, house: House(layout) }
}

pub fn Night.minute(self) -> Size { @diary.size }
pub fn Night.is_over(self) -> Bool { @diary.size == length }
pub fn Night.rice(self) -> Rice { rice_at(@rice_points) }
pub fn Night.minutes_spent(self, mood: Mood) -> Size { @diary.count(entry => entry.mood == mood) }

pub fn Night.mood(self) -> Mood {
  claim if @diary.size > 0 { result == @diary[@diary.size - 1].mood }

  @diary.last()?.mood else :freezing
}

// How many minutes ago the room filled with smoke. It's none if it didn't, or if that has cleared.
pub fn Night.smoky_for(self) -> Int? {
  minutes = @minute() - @drops_at
  if @has_smoked and minutes < smoke_lasts { minutes } else { none }
}

pub fn Night.sleep(self) -> Size {
  claim result == @diary.count(entry => entry.mood == :asleep)

  @minutes_spent(:asleep)
}

// Its claims go by subject: the clock, the house, the damper, her sleep, the rice and the paper.
// Those on what never changes, such as the diary so far, are on the type.
pub fn Night.pass_minute(edit self) {
  spec minute = old @diary.size

  // The clock: it gains one minute, until dawn.
  claim @diary.size == min(minute + 1, length)

  // The house: it has one minute of this evening's weather, and she rolls on the floor it leaves.
  claim if minute < length {
    House.pass_minute.calls.size == 1 and Grandmother.roll.calls.size == 1
  }

  claim before House.pass_minute(_, snugness) { snugness == (old @evening).snugness }
  claim every House.pass_minute(lit, _) returned _ { identical(lit, @house) }
  claim every Grandmother.roll(her, floor) returned _ {
    her == @grandmother and floor == @house.floor()
  }

  // The damper, until its time: its setting has no say in what the minute brings.
  claim if minute < @drops_at {
    floor = @house.floor()
    trouble = kitchen_trouble(minute, @rice(), @minutes_burnt)
    identical(@house, weathered(old @house, @evening))
      and @grandmother == grandmother.rolled(old @grandmother, floor)
      and @rice_points == old @rice_points + max(0, @house.degrees_at(plan.pot_center) - 25)
      and @diary[minute].mood == mood_for(grandmother.warmth_at(floor, @grandmother.place), trouble)
  }

  // The damper, at its time: the room fills with smoke exactly if something would have burned in
  // that minute, and more than a tenth of the fuel is unburnt.
  claim @has_smoked
    == if minute == @drops_at and minute < length {
      10 * (old @house).fire.unburnt.sum() > @house.laid
        and any spot: Spot { (old @house).can_burn(spot) }
    } else {
      old @has_smoked
    }

  // The damper, from then on: no fuel burns and no heat goes up the chimney.
  claim if minute >= @drops_at {
    @house.fire.unburnt.sum() == (old @house).fire.unburnt.sum()
      and @house.wasted == (old @house).wasted
  }

  // Her sleep: she sleeps exactly when she's cozy and nothing keeps her up, and each such minute
  // counts once. She never lies on a floor that would hurt her.
  claim if minute < length {
    degrees = degrees_under(@house, @grandmother.place)
    sleeps = 28 <= degrees <= 46 and not @is_kept_up(minute) and not @is_smoky_at(minute)
    @diary[minute].place == @grandmother.place
      and (@diary[minute].mood == :asleep) == sleeps
      and (@diary[minute].mood == :scorched) == (degrees >= 58)
      and (@diary[minute].mood == :coughing) == (@is_smoky_at(minute) and degrees < 58)
      and @sleep() == old @sleep() + (if sleeps { 1 } else { 0 })
  }

  // The rice: its smell is timed from the minute that it burns.
  claim if minute < length {
    @minutes_burnt == old @minutes_burnt + (if @rice() == :burnt { 1 } else { 0 })
  }

  // The paper: it's toasted by the floor's own heat, and by nothing else.
  claim if minute < length {
    every along in 0..plan.floor_width {
      @hottest[along] == max((old @hottest)[along], @house.floor()[along])
    }
  }

  if @is_over() { return }
  now = @minute()
  if now == @drops_at {
    @has_smoked = @house.has_fuel_to_lose() and @house.would_burn()
    @house.drop_damper()
  }

  @house.pass_minute(@evening.snugness)
  if @died_down_at is none and @house.laid > 0 and not @house.has_fuel_to_lose() {
    @died_down_at = now + 1
  }

  floor: Floor = @house.floor()
  for along, degrees in floor { @hottest[along] = max(@hottest[along], degrees) }

  @rice_points += max(0, @house.degrees_at(plan.pot_center) - simmer_degrees)
  rice = rice_at(@rice_points)
  if rice == :burnt { @minutes_burnt += 1 }
  is_smoky = @has_smoked and now < @drops_at + smoke_lasts
  trouble = if is_smoky { Trouble.smoke } else { kitchen_trouble(now, rice, @minutes_burnt) }

  @grandmother.roll(floor)
  place = @grandmother.place

  // What she feels is the mean of the five squares under her.
  prove grandmother.warmth_at(floor, place) == degrees_under(@house, place)
  @diary.push(Entry { place, mood: mood_for(grandmother.warmth_at(floor, place), trouble) })
}

// The house, a minute later.
spec fn weathered(lit: House, evening: Evening) -> House {
  var later = lit
  later.pass_minute(evening.snugness)
  later
}

// The mean of the five squares of floor that she covers.
spec fn degrees_under(lit: House, place: Place) -> Int {
  middle = plan.floor_start + place
  (
    lit.degrees_at(middle - 2) + lit.degrees_at(middle - 1) + lit.degrees_at(middle)
      + lit.degrees_at(middle + 1) + lit.degrees_at(middle + 2)
  ) / 5
}

// From ten o'clock, raw rice wakes her for half of each hour. Burnt rice keeps her up for 45
// minutes.
spec fn Night.is_kept_up(self, minute: Int) -> Bool {
  (@rice() == :raw and minute >= 120 and minute % 60 < 30) or 1 <= @minutes_burnt <= 45
}

spec fn Night.is_smoky_at(self, minute: Int) -> Bool {
  @has_smoked and @drops_at <= minute < @drops_at + 60
}

// With no supper, her stomach wakes her for the first half of each hour.
fn kitchen_trouble(minute: Size, rice: Rice, minutes_burnt: Size) -> Trouble {
  if 0 < minutes_burnt <= smell_lasts { return :smell }
  if rice == :raw and minute >= supper_time and minute % 60 < 30 { return :hunger }
  :no_trouble
}

type Trouble = no_trouble | hunger | smell | smoke

fn mood_for(degrees: Int, trouble: Trouble) -> Mood {
  claim (result == :asleep) == (28 <= degrees <= 46 and trouble == :no_trouble)

  // She's up and off the floor before it's hot enough to hurt her.
  claim if degrees >= 58 { result == :scorched }

  match (grandmother.feel_of(degrees), trouble) {
    (:scorching, _) => :scorched
    (_, :smoke) => :coughing
    (:sweltering, _) => :sweltering
    (:chilly, _) => :chilly
    (:freezing, _) => :freezing
    (:cozy, :hunger) => :hungry
    (:cozy, :smell) => :smelling_rice
    (:cozy, :no_trouble) => :asleep
  }
}

// Until the damper drops, the night is exactly what it would be at any other setting, such as
// Never. Two such nights begin alike, and each minute leaves them so.
pub proof fn begins_alike(evening: Evening, layout: Layout, first: Setting, second: Setting) {
  claim are_alike(Night(evening, layout, drops_at: first), Night(evening, layout, drops_at: second))
}

pub proof fn stays_alike(first: Night, second: Night) {
  require are_alike(first, second) and first.diary.size < min(first.drops_at, second.drops_at)
  claim if stepped(first) returns one {
    if stepped(second) returns other {
      if one.house.floor() returns _ { are_alike(one, other) }
    }
  }

  if stepped(first) returns one {
    if stepped(second) returns other {
      if one.house.floor() returns _ {
        prove every along in 0..plan.floor_width { one.hottest[along] == other.hottest[along] }
      }
    }
  }
}

// This isn't a spec function, since `stays_alike` has to ask whether it returns.
fn stepped(take tonight: Night) -> Night {
  tonight.pass_minute()
  tonight
}

// They differ in nothing but the damper's setting.
spec fn are_alike(first: Night, second: Night) -> Bool {
  first.diary.size <= second.drops_at
    and not first.house.is_shut
    and not first.has_smoked
    and identical(second, Night { ..first, drops_at: second.drops_at })
}
