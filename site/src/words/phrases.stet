// How the night's figures are put into words.
import ../rules/damper { Setting }
import ../rules/night { Mood }

// The time on the clock, this many minutes after the fire is lit.
pub fn time_of_night(minute: Size) -> Text {
  hour = (7 + minute / 60) % 12 + 1
  "{hour}:{(minute % 60).zero_pad(2)} {if minute < 4 * 60 { "pm" } else { "am" }}"
}

expect [0, 239, 240, 305, 600].map(minute => time_of_night(minute))
  == ["8:00 pm", "11:59 pm", "12:00 am", "1:05 am", "6:00 am"]

pub fn damper_time(drops_at: Setting) -> Text {
  if drops_at == damper.left_open { "Never" } else { time_of_night(drops_at) }
}

pub fn span(minutes: Size) -> Text {
  if minutes < 60 { "{minutes} min" } else { "{minutes / 60} h {(minutes % 60).zero_pad(2)} min" }
}

expect span(0) == "0 min" and span(60) == "1 h 00 min" and span(487) == "8 h 07 min"

pub table describe(mood: Mood) -> Str {
  :asleep        => "asleep"
  :freezing      => "freezing"
  :chilly        => "chilly"
  :sweltering    => "sweltering"
  :scorched      => "hopping"
  :hungry        => "hungry"
  :smelling_rice => "sniffing"
  :coughing      => "coughing"
}
