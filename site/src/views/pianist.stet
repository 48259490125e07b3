// The cinema's pianist, who knows only "Arirang", and plays it at whatever pace suits the picture.
import browser
import icons { Icon }
import ../rules/contest { Stage }
import ../state/game

// Each bar has six beats, and a dash holds the note before it.
const tune = "G--AGA C--DCD E-DECA G--AGA C--DCD EDCAGA C--DC- C----- g---g- g-E-D- E-DECA G--AGA C--DCD EDCAGA C--DC- C-----".replace(
  " ",
  "",
)

const bass = "CCAGCAGC"

table hertz(note: u8) -> F64? {
  'G'  => 392.0
  'A'  => 440.0
  'C'  => 523.25
  'D'  => 587.33
  'E'  => 659.26
  'g'  => 783.99
  else => none
}

fn beat_for(stage: Stage) -> Duration {
  match stage {
    :building(site) => Duration.from_ms(110 + site.ms_left / 600)
    :watching(tonight) if tonight.mood() == :asleep => 380ms
    :watching(tonight) if tonight.mood() == :scorched => 100ms
    else => 230ms
  }
}

// A browser allows sound only after a click, so this is made when the pianist is first asked for.
var audio: AudioContext? = none
var is_playing = false

task accompany {
  run while @is_playing

  piano = @audio else return
  loop {
    for beat in 0..tune.size {
      play(piano, beat)
      await sleep(beat_for(game.current.stage))
    }
  }
}

// The left hand plays a waltz under the tune.
fn play(piano: AudioContext, beat: Int) {
  if hertz(tune[beat]) is some(pitch) { strike(piano, pitch, 0.16) }
  root = hertz(bass[beat / 6 % bass.size]) else return
  if beat % 6 == 0 { strike(piano, root / 4.0, 0.18) }
  if beat % 6 is 2 | 4 {
    strike(piano, root / 2.0, 0.05)
    strike(piano, root * 0.75, 0.05)
  }
}

// A note's two strings are a little out of tune with each other.
fn strike(piano: AudioContext, pitch: F64, loudness: F64) {
  now = piano.current_time
  volume = GainNode(piano)
  volume.gain.set_value_at_time(loudness / 2.0, now)
  volume.gain.exponential_ramp_to_value_at_time(0.001, now + 1.3)
  volume.connect(piano.destination)
  for string in [0.997, 1.003] {
    tone = OscillatorNode(piano, frequency: pitch * string, type: :triangle)
    tone.connect(volume)
    tone.start(now)
    tone.stop(now + 1.3)
  }
}

fn toggle() {
  if @audio is none and window.supports("AudioContext") { @audio = AudioContext() }
  @is_playing = not @is_playing
}

pub view Pianist() {
  <button
    class="pianist icon"
    aria-label="Piano"
    data-tip="Piano"
    aria-pressed={@is_playing}
    on.click={toggle()}
  >
    <Icon name={icons.music}/>
  </button>
}
