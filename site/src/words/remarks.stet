// What grandmother says on the title cards, and when.
import ../rules/night { Night }

// When several of these apply, she takes up the first.
pub type Topic =
  | choked
  | smoke
  | unlit
  | scorched
  | burnt_rice
  | hunger
  | sweltering
  | cold_again
  | dozing_off
  | moving
  | waiting
  | supper
  | still_cold
  | deep_sleep

// Each grandchild gets the next of her lines on a topic.
table lines_on(topic: Topic) -> List<Text> {
  :choked     => ["Smoke is a guest, child. It must be shown the way out.", "You have built a very fine cork.", "Not a wisp from the chimney. The neighbors will think we have moved."]
  :smoke      => ["I asked to be warmed, child. Not cured.", "Another hour of this, and I shall keep all winter.", "Who is that coughing? Ah. It is the cat and I."]
  :unlit      => ["In my day, we set fire to the fire.", "Pine needles, child. In the hearth. It is not a riddle.", "Ah. We are saving the wood for someone important."]
  :scorched   => ["Turn me over. I am done underneath.", "I am your grandmother, not a mackerel!", "A little sesame oil, and you may serve me."]
  :burnt_rice => ["Something is burning. For once, it is not me.", "That was the rice. It had a family.", "I like a crust on my rice. I also like rice under it."]
  :hunger     => ["I have four teeth, and you bring me raw rice.", "That was not thunder. That was no supper.", "One could still plant this rice."]
  :sweltering => ["So this is how a dumpling feels.", "I asked for a bedroom, not a bathhouse.", "I believe the cat has melted."]
  :cold_again => ["The floor has forgotten me. Like your uncle.", "It was warm once. I remember it fondly.", "Thin stone, short memory."]
  :dozing_off => ["I am not sleeping. I am inspecting my eyelids.", "Hm. Do not let it go to your head.", "There. That hip has not been warm since the old king."]
  :moving     => ["Come, cat. We are emigrating.", "At my age, to travel so much!", "Hold tight, cat. I hear it is nicer over there."]
  :waiting    => ["I hear a fire. I hope to meet it someday.", "No hurry. I am only eighty-one.", "Is the heat coming on foot?"]
  :supper     => ["The rice is adequate. Tell no one I gushed.", "Good rice. It must have been an accident.", "Your mother never got it this fluffy."]
  :still_cold => ["The kimchi is warmer than I am, and it is buried.", "At least I shall keep until spring.", "The cat and I are revising my will."]
  :deep_sleep => ["Zzz… always my favorite… whichever one it is…", "Zzz… no, Your Majesty, you fetch the water…", "Zzz… forty jars of bean paste… all mine…"]
}

pub fn line_on(topic: Topic, turn: Size) -> Text {
  lines = lines_on(topic)
  lines[turn % lines.size]
}

// She coughs for this many minutes first, so that her card doesn't hide the slate as it falls.
const coughing_fit = 10

fn applies(topic: Topic, tonight: Night) -> Bool {
  house = tonight.house
  (minute, mood) = (tonight.minute(), tonight.mood())
  match topic {
    :choked => house.was_choked_last_minute() and house.has_fuel_to_lose()
    :smoke => tonight.smoky_for() is some(minutes) and minutes >= coughing_fit
    :unlit => not house.was_choked_last_minute() and house.has_burned_nothing()
    :scorched => mood == :scorched
    :burnt_rice => tonight.rice() == :burnt
    :hunger => tonight.rice() == :raw and minute >= night.supper_time
    :sweltering => mood == :sweltering
    :cold_again => mood is :chilly | :freezing and tonight.sleep() > 0
    :dozing_off => mood == :asleep
    :moving =>
      minute > 10 and (tonight.diary[minute - 10].place - tonight.grandmother.place).abs() >= 3
    :waiting => mood == :freezing and minute >= 30 and house.flames() > 0
    :supper => tonight.rice() == :cooked and night.supper_time <= minute < night.supper_time + 90
    :still_cold => mood == :freezing and minute >= night.length / 2
    :deep_sleep =>
      minute > 150 and tonight.diary[minute - 150..].all(entry => entry.mood == :asleep)
  }
}

// She leaves this many minutes between remarks. Smoke can't wait, since dawn might come first.
const pause = 55

// What she has said so far tonight. She never repeats herself.
pub type Script { said: List<Topic> = [], quiet_until: Int = 20 }

pub fn Script.new() -> Script { Script {} }

pub fn Script.cue(edit self, tonight: Night) -> Topic? {
  // She speaks of a choked flue at her first chance, but not once a tenth of the fuel or less is
  // left.
  spec has_chance = tonight.minute() >= old @quiet_until and not (old @said).has(:choked)
  spec burned = tonight.house.laid - tonight.house.fire.unburnt.sum()
  claim (result == Topic.choked)
    == (has_chance
      and tonight.house.was_choked_last_minute()
      and 10 * burned < 9 * tonight.house.laid)

  // She speaks of smoke only if there was some. Ten minutes in, only a choked flue can come first.
  claim if result == Topic.smoke { tonight.has_smoked }
  claim if tonight.has_smoked and 10 <= tonight.minute() - tonight.drops_at < 60 {
    @said.has(:smoke) or result == Topic.choked
  }

  has_paused = tonight.minute() >= @quiet_until
  topic = try Topic.all.first_where(next => {
    (has_paused or next == :smoke) and not @said.has(next) and applies(next, tonight)
  })

  @said.push(topic)
  @quiet_until = tonight.minute() + pause
  topic
}
