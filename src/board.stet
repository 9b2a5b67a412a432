// Everything that the whole village knows. Each week is a meeting and then 168 hours of watering.
import json { Json }
import server/store
import ./canal { AtGate }
import ./layout { Flow }
import ./meeting { Ballot, gauge_cost, Proposal }
import ./refusal { Refusal }
import ./rotation { Hour, hours_per_week, Rotation }
import ./village { Name, Village, Weeks }
import ./week { Week }

pub type Phase = meeting | watering | harvested
pub Phase is Json

const proposals_per_author = 2

pub type Board {
  pub readonly village: Village,
  pub readonly reservoir: Size,
  pub readonly fund: Size,
  pub readonly rotation: Rotation,
  pub readonly phase: Phase = :meeting,
  pub readonly proposals: List<Proposal> = [],  // Those of the meeting that's open.
  pub readonly weeks: List<Week> = [],          // One for each meeting that has closed.
}

pub Board is store.Row, Equal

pub fn Board.new(village: Village) -> Board {
  claim result.village == village and result.reservoir == village.reservoir_liters

  Board {
    village,
    reservoir: village.reservoir_liters,
    fund: village.fund,
    rotation: rotation.customary(village),
  }
}

pub fn Board.week_number(self) -> Weeks {
  if @phase is :meeting { @weeks.size + 1 } else { @weeks.size }
}

// How many of this week's hours have been run.
pub fn Board.hour(self) -> Hour {
  if @phase is :meeting { 0 } else { @weeks[@weeks.size - 1].released.size }
}

// What left the dam in each hour of the season so far.
pub spec fn Board.releases(self) -> [Flow] { @weeks.flat_map(week => week.released) }

// A move names its week, so that one which comes late can't land in the next.
pub fn Board.check_time(self, week: Int, phase: Phase) {
  if @phase is :harvested { fail Refusal.season_is_over }
  if week != @week_number() { fail Refusal.wrong_week }
  if @phase != phase {
    fail if @phase is :meeting { Refusal.meeting_is_open } else { Refusal.meeting_is_closed }
  }
}

pub fn Board.farm_named(self, name: Str) -> Size {
  @village.farms.find_where(farm => farm.name == name) else fail Refusal.unknown_farm
}

pub fn Board.has_gauge(self, farm: Size) -> Bool {
  @weeks.last() is some(week) and week.has_gauge(farm)
}

pub fn Board.proposal(self, number: Int) -> Proposal {
  @proposals.first_where(it => it.number == number) else fail Refusal.unknown_proposal
}

// A proposal can't be changed or withdrawn, since somebody may have voted for it.
pub fn Board.propose(edit self, week: Int, author: Name?, rotation: Rotation) -> Proposal {
  claim identical(self, Board { ..old self, proposals: @proposals })

  @check_time(week, :meeting)
  for turn in rotation.turns { _ = @farm_named(turn.farm) }

  if @proposals.count(it => it.author == author) >= proposals_per_author {
    fail Refusal.too_many_proposals
  }

  proposal = Proposal { number: @proposals.size + 1, author, rotation }
  @proposals.push(proposal)
  proposal
}

pub fn Board.check_ballot(self, week: Int, ballot: Ballot) {
  @check_time(week, :meeting)
  if ballot.proposal is some(number) { _ = @proposal(number) }
  for name in ballot.gauges {
    if @has_gauge(@farm_named(name)) { fail Refusal.has_gauge }
  }
}

pub fn Board.close_meeting(edit self, week: Int, ballots: [Ballot], players: Size) {
  claim @village == old @village and @reservoir == old @reservoir

  @check_time(week, :meeting)
  var sites = List<Name>()
  for at, farm in @village.farms {
    if not @has_gauge(at) { sites.push(farm.name) }
  }

  minutes = meeting.decide(ballots, players, @proposals, sites, @fund)
  if minutes.adopted is some(number) { @rotation = @proposal(number).rotation }
  @fund -= gauge_cost * minutes.gauges_bought.size

  var gauged = List<Size>()
  for at, farm in @village.farms {
    if @has_gauge(at) or minutes.gauges_bought.has(farm.name) { gauged.push(at) }
  }

  @weeks.push(Week(week, minutes, @rotation, gauged))
  @proposals.clear()
  @phase = :watering
}

// The dam follows the rotation for as long as the reservoir lasts.
pub fn Board.next_release(self) -> Flow {
  claim result <= @reservoir

  min(@rotation.release_at(@hour()), @reservoir)
}

pub fn Board.record_hour(edit self, gates: [AtGate]) {
  require @phase is :watering
  claim @village == old @village and @reservoir == old @reservoir - (old self).next_release()
  claim @releases() == (old self).releases() + [(old self).next_release()]

  release = @next_release()
  @reservoir -= release
  @weeks[@weeks.size - 1].record_hour(release, gates)
  spec last = @weeks.size - 1
  prove @weeks == (old @weeks)[..last] + [@weeks[last]]
  prove old @weeks == (old @weeks)[..last] + [(old @weeks)[last]]
  if @hour() == hours_per_week {
    @phase = if @weeks.size == @village.weeks { :harvested } else { :meeting }
  }
}

// **The board learns nothing but what its gauges read.** Take any two hours in which those read the
// same, whatever each farm took and whatever passed the other gates. They leave the same board.
pub fn sees_only_gauges(board: Board, gates: [AtGate], other_gates: [AtGate]) -> Bool {
  require board.phase is :watering
  require every farm in 0..max(gates.size, other_gates.size) {
    if board.has_gauge(farm) { gates.get(farm)?.arrived == other_gates.get(farm)?.arrived }
  }

  claim result

  var one = copy board, other = copy board
  one.record_hour(gates)
  other.record_hour(other_gates)
  spec last = board.weeks.size - 1
  prove every at in 0..board.weeks[last].gauges.size {
    one.weeks[last].gauges[at] == other.weeks[last].gauges[at]
  }

  one == other
}
