// The night that plays behind the opening titles, again and again.
import ../rules/night { Night }
import ../rules/samples

const ms_per_minute = 100

pub var is_showing = true
pub var tonight = well_alight()

var ms_waited = 0

pub fn set_showing(shows: Bool) { @is_showing = shows }

fn well_alight() -> Night {
  var lit = Night(:first_frost, samples.wedge(3, 1))
  for _ in 0..45 { lit.pass_minute() }
  lit
}

pub fn advance(ms: Size) {
  @ms_waited += ms
  while @ms_waited >= ms_per_minute {
    @ms_waited -= ms_per_minute
    @tonight.pass_minute()
  }

  if @tonight.minute() >= night.length / 2 { @tonight = well_alight() }
}
