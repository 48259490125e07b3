// The grandchildren take turns, and whoever gives grandmother the most sleep wins.
import ./evening { Evening }
import ./grid { Spot }
import ./night { Night }
import ./worksite { Tool, Worksite }

pub type Stage = calling | building(Worksite) | watching(Night) | morning | verdict

pub data Turn { name: Text, night: Night }

pub type Contest {
  pub readonly evening: Evening,
  pub readonly stage: Stage = :calling,
  // This is whose turn it is.
  pub readonly builder: Text = "",
  pub readonly turns: List<Turn> = [],
}
  // Everyone gets the same woodpile and the same night, and is judged on the whole of it.
  claim if @stage is :building(site) { site.supplies == @evening.supplies() }
  claim if @stage is :watching(tonight) { tonight.evening == @evening }
  claim every turn in @turns { turn.night.evening == @evening and turn.night.is_over() }
  claim if @stage is :morning | :verdict { not @turns.is_empty() }

pub fn Contest.new(evening: Evening) -> Contest { Contest { evening } }

pub fn Contest.start_turn(edit self, name: Str) {
  if @stage is not :calling { return }
  @builder = name
  @stage = :building(Worksite(@evening.supplies()))
}

pub fn Contest.use_tool(edit self, tool: Tool, spot: Spot) {
  // Once the fire is lit, hands are off.
  claim if old @stage is not :building(_) { identical(self, old self) }

  if edit @stage is :building(site) { site.use_tool(tool, spot) }
}

pub fn Contest.settle(edit self, is_clay_held: Bool) {
  if edit @stage is :building(site) { site.settle(is_clay_held) }
}

// The fire is lit as soon as the builder's minute is up.
pub fn Contest.spend(edit self, ms: Size) {
  claim if @stage is :building(site) { site.ms_left > 0 }

  if edit @stage is :building(site) { site.spend(ms) }
  if @stage is :building(site) and site.is_over() { @light() }
}

pub fn Contest.light(edit self) {
  claim if old @stage is :building(site) {
    @stage is :watching(tonight)
      and tonight.house.layout == site.layout
      and tonight.built == site.layout
  }

  if @stage is :building(site) { @stage = :watching(Night(@evening, site.layout)) }
}

pub fn Contest.pass_minute(edit self) {
  if edit @stage is :watching(tonight) { tonight.pass_minute() }
  if @stage is :watching(tonight) and tonight.is_over() {
    @turns.push(Turn { name: @builder, night: tonight })
    @stage = :morning
  }
}

pub fn Contest.call_next(edit self) {
  if @stage is :morning | :verdict { @stage = :calling }
}

pub fn Contest.judge(edit self) {
  if @stage is :calling | :morning and not @turns.is_empty() { @stage = :verdict }
}

// The winner's rank is 1. Those who tie share a rank.
pub fn rank(turns: [Turn], turn: Turn) -> Int {
  claim (result == 1) == every other in turns { other.night.sleep() <= turn.night.sleep() }

  1 + turns.count(other => other.night.sleep() > turn.night.sleep())
}

// The positions of the winning turns.
pub fn Contest.winners(self) -> List<Int> {
  claim every i in 0..@turns.size {
    result.has(i) == every other in @turns { other.night.sleep() <= @turns[i].night.sleep() }
  }

  List.filled_by(@turns.size, i => i).filter(i => rank(@turns, @turns[i]) == 1)
}
