// The grandchildren take turns, and whoever gives grandmother the most sleep wins.
import ./damper { Setting }
import ./evening { Evening }
import ./grid { Spot }
import ./night { Night }
import ./plan { Layout }
import ./rebuilding
import ./worksite { Tool, Worksite }

pub type Stage = calling | building(Worksite) | watching(Night) | morning | verdict

pub data Turn { name: Text, night: Night }

// A house as it stood when its fire was lit, and whose it was.
pub data WinningHouse { builder: Text, layout: Layout }

pub type Contest {
  pub readonly evening: Evening,
  // The house that won the contest before this one.
  pub readonly last_house: WinningHouse? = none,
  pub readonly stage: Stage = :calling,
  // This is whose turn it is.
  pub readonly builder: Text = "",
  pub readonly turns: List<Turn> = [],
}
  // Everyone gets the same woodpile and the same night, and is judged on the whole of it.
  claim if @stage is :building(site) { site.supplies == @evening.supplies() }
  claim if @stage is :watching(tonight) { tonight.evening == @evening }
  claim every turn in @turns { turn.night.evening == @evening and turn.night.is_over() }
  claim if @stage is :morning | :verdict { not @turns.is_empty() }
  // No two turns have the same name, counting the one that's being played.
  claim every later in 0..@turns.size {
    every earlier in 0..later { @turns[earlier].name != @turns[later].name }
  }
  claim if @stage is :building(_) | :watching(_) {
    every turn in @turns { turn.name != @builder }
  }
  // A finished turn never changes, whatever is done later.
  claim every method {
    @evening == old @evening
      and @turns.size >= old @turns.size
      and every i, turn in old @turns { identical(@turns[i], turn) }
  }
  // Every builder is offered the same house, however the earlier turns went.
  claim every method { identical(@last_house, old @last_house) }
  // Only the passing of time changes a night once it's lit, or adds a turn.
  claim every method except [pass_minute] {
    @turns.size == old @turns.size and (old @stage is not :watching(_) or identical(self, old self))
  }
  // A builder can't win time back, or leave without lighting the fire.
  claim every method {
    if old @stage is :building(before) {
      @stage is :watching(_) or (@stage is :building(site) and site.ms_left <= before.ms_left)
    }
  }
  // The damper stays as its builder set it, and the fire is lit with that very setting.
  claim every method except [set_damper] {
    if old @stage is :building(before) {
      (@stage is :building(site) and site.drops_at == before.drops_at)
        or (@stage is :watching(tonight) and tonight.drops_at == before.drops_at)
    }
  }
  // A turn keeps its builder's name.
  claim every method { old @stage is :calling or @builder == old @builder }
  // Nobody builds without being called, or has a night without building for it.
  claim every method except [start_turn] {
    if @stage is :building(_) { old @stage is :building(_) }
  }
  claim every method {
    if @stage is :watching(_) { old @stage is :building(_) | :watching(_) }
  }

pub fn Contest.new(evening: Evening) -> Contest {
  claim result.evening == evening and result.stage is :calling and result.turns.is_empty()
  claim result.last_house is none

  Contest { evening }
}

// The contest that follows this one.
pub fn Contest.new_night(self, evening: Evening) -> Contest {
  claim result.evening == evening and result.stage is :calling and result.turns.is_empty()

  // It gets the house of the earliest turn with the most sleep, or none if the cat won.
  claim (result.last_house is none) == every turn in @turns { turn.night.sleep() == 0 }
  claim if result.last_house is some(house) {
    any i, winner in @turns {
      house.builder == winner.name
        and house.layout == winner.night.built
        and (every turn in @turns { turn.night.sleep() <= winner.night.sleep() })
        and every earlier in 0..i { @turns[earlier].night.sleep() < winner.night.sleep() }
    }
  }

  winner = @turns.max_by(turn => turn.night.sleep()) else return Contest(evening)
  if winner.night.sleep() == 0 { return Contest(evening) }
  Contest { evening, last_house: WinningHouse { builder: winner.name, layout: winner.night.built } }
}

pub fn Contest.start_turn(edit self, name: Str) {
  // Everyone begins with an empty house, a whole minute and no damper set, and can't begin again.
  claim if old @stage is :calling {
    @builder == distinct_name(@turns, name)
      and @stage is :building(site)
      and site.layout == plan.shell
      and site.ms_left == 60_000
      and site.drops_at == damper.left_open
  } else {
    identical(self, old self)
  }

  if @stage is not :calling { return }
  @builder = distinct_name(@turns, name)
  @stage = :building(Worksite(@evening.supplies()))
}

pub fn distinct_name(turns: [Turn], name: Str) -> Text {
  // A repeated name gains the lowest number from 2 that makes it new. Any other is left alone.
  claim not is_taken(turns, result)
  claim if is_taken(turns, name) {
    any number: Int {
      number >= 2
        and result == "{name} {number}"
        and every lower in 2..number { is_taken(turns, "{name} {lower}") }
    }
  } else {
    result == name
  }

  if not is_taken(turns, name) { return name }
  var number = 2
  while is_taken(turns, "{name} {number}") { number += 1 }
  "{name} {number}"
}

fn is_taken(turns: [Turn], name: Str) -> Bool {
  // Only the very same letters count, capitals and all.
  claim result == any turn in turns { turn.name.bytes == name.bytes }

  turns.any(turn => turn.name == name)
}

pub fn Contest.use_tool(edit self, tool: Tool, spot: Spot) {
  // Once the fire is lit, hands are off. Until then, each touch reaches the worksite.
  claim if old @stage is not :building(_) { identical(self, old self) }
  claim if old @stage is :building(before) {
    @stage is :building(site) and site == worked(before, tool, spot)
  }

  if edit @stage is :building(site) { site.use_tool(tool, spot) }
}

spec fn worked(site: Worksite, tool: Tool, spot: Spot) -> Worksite {
  var later = site
  later.use_tool(tool, spot)
  later
}

pub fn Contest.lay_last_house(edit self) {
  // What it lays depends only on the house and the night, and it takes no time. It does nothing
  // once the fire is lit, or while the builder has anything laid.
  claim if old @stage is :building(before)
      and before.layout == plan.shell
      and before.ms_left > 0
      and @last_house is some(house) {
    @stage is :building(site)
      and site.layout == rebuilding.rebuilt(house.layout, @evening.supplies()).layout
      and site.ms_left == before.ms_left
  } else {
    identical(self, old self)
  }

  // It changes no square, except to what the winner had there.
  claim if old @stage is :building(before) and @stage is :building(site) {
    every spot: Spot {
      site.layout[spot] == before.layout[spot]
        or (@last_house is some(house) and site.layout[spot] == house.layout[spot])
    }
  }

  if @last_house is some(house) and edit @stage is :building(site) { site.lay_house(house.layout) }
}

pub fn Contest.set_damper(edit self, drops_at: Setting) {
  // Nobody can change its time once the fire is lit. Until then, it's all that this changes.
  claim if old @stage is :building(before) {
    @stage is :building(site)
      and site.drops_at == (if before.ms_left > 0 { drops_at } else { before.drops_at })
      and site.layout == before.layout
      and site.ms_left == before.ms_left
  } else {
    identical(self, old self)
  }

  if edit @stage is :building(site) { site.set_damper(drops_at) }
}

pub fn Contest.settle(edit self, is_clay_held: Bool) {
  // Waiting for things to fall costs the builder nothing.
  claim if old @stage is :building(before) {
    @stage is :building(site)
      and site.ms_left == before.ms_left
      and is_permutation(site.layout, before.layout)
  } else {
    identical(self, old self)
  }

  if edit @stage is :building(site) { site.settle(is_clay_held) }
}

// The fire is lit as soon as the builder's minute is up.
pub fn Contest.spend(edit self, ms: Size) {
  claim if @stage is :building(site) { site.ms_left > 0 }
  claim if old @stage is :building(before) {
    if ms < before.ms_left {
      @stage is :building(site)
        and site.ms_left == before.ms_left - ms
        and site.layout == before.layout
    } else {
      @stage is :watching(tonight)
        and tonight.built == before.layout
        and tonight.house.layout == before.layout
        and tonight.diary.is_empty()
    }
  }

  if edit @stage is :building(site) { site.spend(ms) }
  if @stage is :building(site) and site.is_over() { @light() }
}

pub fn Contest.light(edit self) {
  claim if old @stage is :building(site) {
    @stage is :watching(tonight)
      and tonight.house.layout == site.layout
      and tonight.built == site.layout
      and tonight.diary.is_empty()
  }

  if @stage is :building(site) {
    @stage = :watching(Night(@evening, site.layout, drops_at: site.drops_at))
  }
}

pub fn Contest.pass_minute(edit self) {
  // The night that was watched is the one that's judged, under its builder's name.
  claim if old @stage is :watching(before) {
    later = a_minute_later(before)
    if later.diary.size < 600 {
      @stage is :watching(tonight) and identical(tonight, later) and @turns.size == old @turns.size
    } else {
      @stage is :morning
        and @turns.size == old @turns.size + 1
        and identical(@turns[old @turns.size], Turn { name: @builder, night: later })
    }
  } else {
    identical(self, old self)
  }

  if edit @stage is :watching(tonight) { tonight.pass_minute() }
  if @stage is :watching(tonight) and tonight.is_over() {
    @turns.push(Turn { name: @builder, night: tonight })
    @stage = :morning
  }
}

spec fn a_minute_later(tonight: Night) -> Night {
  var later = tonight
  later.pass_minute()
  later
}

pub fn Contest.call_next(edit self) {
  claim if old @stage is :morning | :verdict {
    @stage is :calling
  } else {
    identical(self, old self)
  }

  if @stage is :morning | :verdict { @stage = :calling }
}

pub fn Contest.judge(edit self) {
  claim if old @stage is :calling | :morning and old @turns.size > 0 {
    @stage is :verdict
  } else {
    identical(self, old self)
  }

  if @stage is :calling | :morning and not @turns.is_empty() { @stage = :verdict }
}

// The winner's rank is 1. Those who tie share a rank.
pub fn rank(turns: [Turn], turn: Turn) -> Int {
  claim (result == 1) == every other in turns { other.night.sleep() <= turn.night.sleep() }
  claim result - 1 == turns.count(other => turn.night.sleep() < other.night.sleep())

  1 + turns.count(other => other.night.sleep() > turn.night.sleep())
}

// The positions of the winning turns.
pub fn Contest.winners(self) -> List<Int> {
  claim every i in 0..@turns.size {
    result.has(i) == every other in @turns { other.night.sleep() <= @turns[i].night.sleep() }
  }

  List.filled_by(@turns.size, i => i).filter(i => rank(@turns, @turns[i]) == 1)
}
