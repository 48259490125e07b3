// Where grandmother was at each hour, on a slate above the toasted paper. It's drawn from her diary
// alone, so that all of it has a time.
import browser
import ../rules/night { Entry }
import ../words/phrases
import ./frame { floor_x }
import ./ink { Pen, line }
import ./paper { left, width }

pub const top = 22.0
const height = 204.0

// The night runs down the slate, from dusk at the top.
fn y_at(minute: Int) -> F64 {
  top + 12.0 + (height - 24.0) * F64(minute) / F64(night.length)
}

pub fn draw(pen: Pen, diary: [Entry]) {
  ink.fill(pen, ink.box(left, top, width, height), 0.05)
  for minute in 0..=night.length by 120 {
    line(pen, "M{left} {y_at(minute)}h{width}", 1.0, tone: 0.24)
  }

  var route = "", asleep = "", sleeping_hours = ""
  for minute, entry in diary {
    y = y_at(minute)
    point = "{floor_x(entry.place)} {y}"
    route.add(if minute == 0 { "M{point}" } else { "L{point}" })
    if entry.mood != :asleep { continue }
    was_asleep = minute > 0 and diary[minute - 1].mood == :asleep
    asleep.add(if was_asleep { "L{point}" } else { "M{point}h0" })
    sleeping_hours.add(ink.box(left, y, width, y_at(minute + 1) - y))
  }

  draw_awake(pen, route)

  // The thick line is cut to the minutes that she slept, or its ends would run on past them.
  pen.save()
  pen.clip(Path2D(sleeping_hours))
  draw_asleep(pen, asleep)
  pen.restore()
}

fn draw_awake(pen: Pen, path: Str) {
  pen.set_line_dash([0.1, 7.0])
  line(pen, path, 3.5, tone: 0.7)
  pen.set_line_dash([])
}

fn draw_asleep(pen: Pen, path: Str) { line(pen, path, 5.0, tone: ink.white) }

fn draw_hours(pen: Pen) {
  // Each time is beside the minute that it names, on the same scale as her route.
  claim ink.write.calls.size == 6
  claim before ink.write(_, words, _, y, _, _) {
    tick = ink.write.calls.size
    ["8:00 pm", "10:00 pm", "12:00 am", "2:00 am", "4:00 am", "6:00 am"].get(tick) == words
      and identical(y, y_at(120 * tick) + 6.0)
  }

  for minute in 0..=night.length by 120 {
    y = y_at(minute)
    line(pen, "M{left + width} {y}h12", 1.5, tone: 0.8)
    ink.write(pen, phrases.time_of_night(minute), left + width + 62.0, y + 6.0, 20.0, 0.85)
  }
}

pub fn draw_labels(pen: Pen) {
  claim draw_hours.calls.size == 1

  // The key has both lines, and each is followed by its own word.
  claim draw_asleep.calls.size == 1 and draw_awake.calls.size == 1
  claim after draw_asleep(_, _) returned _ { ink.write(words: "asleep") called }
  claim after draw_awake(_, _) returned _ { ink.write(words: "awake") called }

  draw_hours(pen)
  ink.write(pen, "Grandmother’s travels", 155.0, 52.0, 22.0, 0.9)
  draw_asleep(pen, "M70 80h50")
  ink.write(pen, "asleep", 172.0, 86.0, 20.0, 0.8)
  draw_awake(pen, "M70 108h50")
  ink.write(pen, "awake", 172.0, 114.0, 20.0, 0.8)
}
