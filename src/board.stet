// Everything that the whole village knows. Each week is a meeting and then 168 hours of watering.
import json { Json }
import server/store
import ./canal { AtGate }
import ./layout { Flow }
import ./meeting { Ballot, gauge_cost, Proposal, votes_for_gauge, votes_for_proposal }
import ./refusal { Refusal }
import ./rotation { Hour, hours_per_week, Rotation }
import ./village { Farm, Name, Village, Weeks }
import ./week { Week }

pub type Phase = meeting | watering | harvested
pub Phase is Json

const proposals_per_author = 2

pub type Board {
  pub readonly village: Village,
  pub readonly reservoir: Size,
  pub readonly fund: Size,
  pub readonly rotation: Rotation,
  pub readonly phase: Phase = :meeting,
  pub readonly proposals: List<Proposal> = [],  // Those of the meeting that's open.
  pub readonly weeks: List<Week> = [],          // One for each meeting that has closed.
}
  // A ballot names a gauge's farm, so a repeated name could get two gauges for the price of one.
  // allow(slow-guard): a village has at most 24 farms.
  claim @village.has_distinct_names()
  claim if @phase is :watering {
    @weeks.last() is some(week) and week.released.size < hours_per_week
  }

  claim every method except [close_meeting] { @keeps_decisions_of(old self) }

pub Board is store.Row, Equal

pub fn Board.new(village: Village) -> Board {
  require village.has_distinct_names()
  claim result.village == village and result.reservoir == village.reservoir_liters

  Board {
    village,
    reservoir: village.reservoir_liters,
    fund: village.fund,
    rotation: rotation.customary(village),
  }
}

pub fn Board.week_number(self) -> Weeks {
  if @phase is :meeting { @weeks.size + 1 } else { @weeks.size }
}

// Weeks are numbered from 1, and each has a record from when its meeting closes.
pub fn Board.record_of(self, week: Int) -> read Week? { @weeks.get(week - 1) }

// How many of this week's hours have been run.
pub fn Board.hour(self) -> Hour {
  if @phase is :meeting { 0 } else { @weeks[@weeks.size - 1].released.size }
}

// What left the dam in each hour of the season so far.
pub spec fn Board.releases(self) -> [Flow] { @weeks.flat_map(week => week.released) }

// A move names its week, so that one which comes late can't land in the next.
pub fn Board.check_time(self, week: Int, phase: Phase) {
  if @phase is :harvested { fail Refusal.season_is_over }
  if week != @week_number() { fail Refusal.wrong_week }
  if @phase != phase {
    fail if @phase is :meeting { Refusal.meeting_is_open } else { Refusal.meeting_is_closed }
  }
}

pub fn Board.farm_named(self, name: Str) -> Size {
  @village.farms.find_where(farm => farm.name == name) else fail Refusal.unknown_farm
}

pub fn Board.has_gauge(self, farm: Size) -> Bool {
  @weeks.last() is some(week) and week.has_gauge(farm)
}

pub fn Board.proposal(self, number: Int) -> Proposal {
  @proposals.first_where(it => it.number == number) else fail Refusal.unknown_proposal
}

// A rotation has to fit this village's canal.
pub fn Board.check_rotation(self, rotation: Rotation) {
  for turn in rotation.turns { _ = @farm_named(turn.farm) }
  for diversion in rotation.diversions {
    if not @village.starts_branch(@farm_named(diversion.toward)) { fail Refusal.not_a_branch }
  }
}

// A proposal can't be withdrawn, since somebody may have voted for it.
pub fn Board.propose(edit self, week: Int, author: Name?, rotation: Rotation) -> Proposal {
  claim identical(self, Board { ..old self, proposals: @proposals })
  claim if succeeds {
    result.version == 1 and @proposals == old @proposals + [result]
  }

  @check_time(week, :meeting)
  @check_rotation(rotation)
  if @proposals.count(it => it.author == author) >= proposals_per_author {
    fail Refusal.too_many_proposals
  }

  proposal = Proposal { number: @proposals.size + 1, author, rotation }
  @proposals.push(proposal)
  proposal
}

// Returns the proposal's place in the list.
pub fn Board.check_correction(
  self,
  week: Int,
  author: Name?,
  number: Int,
  rotation: Rotation,
) -> Size {
  @check_time(week, :meeting)
  at = @proposals.find_where(it => it.number == number) else fail Refusal.unknown_proposal
  if @proposals[at].author != author { fail Refusal.not_your_proposal }
  @check_rotation(rotation)
  at
}

// Replaces the rotation in one of the author's proposals, and returns the one that it had.
pub fn Board.correct(
  edit self,
  week: Int,
  author: Name?,
  number: Int,
  rotation: Rotation,
) -> Rotation {
  spec chosen = (old @proposals).first_where(it => it.number == number)
  claim succeeds
    == (old @phase is :meeting
      and week == old @weeks.size + 1
      and chosen is some(proposal)
      and proposal.author == author
      and (old self).check_rotation(rotation) succeeds)
  claim if fails { identical(self, old self) }
  claim if succeeds {
    chosen?.rotation == result
      and @proposals.first_where(it => it.number == number)?.rotation == rotation
  }

  // **Nothing else changes, and nobody gains a proposal.**
  claim identical(self, Board { ..old self, proposals: @proposals })
  claim @proposals.size == old @proposals.size
  claim every at, was in old @proposals {
    @proposals[at] == was
      or (was.number == number
        and was.author == author
        and @proposals[at].rotation == rotation
        and @proposals[at].is_correction_of(was))
  }

  at = @check_correction(week, author, number, rotation)
  if @proposals[at].rotation != rotation { @proposals[at].version += 1 }
  replace(edit @proposals[at].rotation, rotation)
}

pub fn Board.check_ballot(self, week: Int, ballot: Ballot) {
  spec chosen = @proposals.first_where(it => it.number == ballot.proposal)
  claim succeeds
    == (@phase is :meeting
      and week == @weeks.size + 1
      and (ballot.proposal is none or chosen?.version == (ballot.version else 1))
      and every name in ballot.gauges {
        any at, farm in @village.farms { farm.name == name and not @has_gauge(at) }
      })

  @check_time(week, :meeting)
  version = if ballot.proposal is some(number) { some(@proposal(number).version) } else { none }
  for name in ballot.gauges {
    if @has_gauge(@farm_named(name)) { fail Refusal.has_gauge }
  }

  if version is some(current) and current != (ballot.version else 1) {
    fail Refusal.proposal_has_changed
  }
}

// The rotation, the gauges and the fund are as they were.
pub spec fn Board.keeps_decisions_of(self, earlier: Board) -> Bool {
  @rotation == earlier.rotation
    and @fund == earlier.fund
    and every farm: Size { @has_gauge(farm) == earlier.has_gauge(farm) }
}

// Whether what was proposed and decided on the `earlier` board still stands, or else a meeting has
// closed since. A proposal that `is_own` may have been corrected.
pub fn Board.keeps_agenda(self, earlier: Board, is_own: fn(Proposal) -> Bool) -> Bool {
  if @weeks.size > earlier.weeks.size { return true }
  @rotation == earlier.rotation
    and @fund == earlier.fund
    and (every farm in 0..@village.farms.size { @has_gauge(farm) == earlier.has_gauge(farm) })
    and every at, was in earlier.proposals {
      @proposals.get(at) is some(now)
        and (now == was or (is_own(was) and now.is_correction_of(was)))
    }
}

// **The rotation, the gauges and the fund have changed just as the ballots say.**
pub spec fn Board.obeys_vote(self, earlier: Board, ballots: [Ballot], players: Int) -> Bool {
  carried =
    earlier.proposals.first_where(it => 2 * votes_for_proposal(ballots, it.number) > players)
  farms = earlier.village.farms
  bought = range_list(0, farms.size).count(at => @has_gauge(at) and not earlier.has_gauge(at))
  @rotation == (carried?.rotation else earlier.rotation)
    and @fund == earlier.fund - gauge_cost * bought
    and every at, farm in farms {
      is_wanted = 2 * votes_for_gauge(ballots, farm.name) > players
      if @has_gauge(at) {
        earlier.has_gauge(at) or is_wanted
      } else {
        not earlier.has_gauge(at) and (not is_wanted or @fund < gauge_cost)
      }
    }
}

pub fn Board.close_meeting(edit self, week: Int, ballots: [Ballot], players: Size) {
  claim @village == old @village and @reservoir == old @reservoir
  claim succeeds == (old @phase is :meeting and week == old @weeks.size + 1)
  claim if fails { identical(self, old self) } else { @obeys_vote(old self, ballots, players) }

  // The record has the true counts.
  claim if succeeds and @weeks.last() is some(record) {
    record.minutes.players == players
      and record.minutes.proposal_votes.all(
        it => it.votes == votes_for_proposal(ballots, it.proposal)
      )
      and record.minutes.gauge_votes.all(it => it.votes == votes_for_gauge(ballots, it.farm))
  }

  // The week's turns will be judged by the rotation that was agreed.
  claim if succeeds { @weeks.last()?.rotation == @rotation }

  @check_time(week, :meeting)
  var sites = List<Name>()
  for at, farm in @village.farms {
    invariant sites.all_distinct(it => it)
    invariant every name in sites {
      any i in 0..at { @village.farms[i].name == name }
    }

    invariant every i in 0..@village.farms.size {
      sites.has(@village.farms[i].name) == (i < at and not @has_gauge(i))
    }

    if not @has_gauge(at) { sites.push(farm.name) }
  }

  minutes = meeting.decide(ballots, players, @proposals, sites, @fund)
  if minutes.adopted is some(number) { @rotation = @proposal(number).rotation }
  @fund -= gauge_cost * minutes.gauges_bought.size

  var gauged = List<Size>()
  for at, farm in @village.farms {
    invariant every i: Size {
      gauged.has(i)
        == (i < at
          and ((old self).has_gauge(i) or minutes.gauges_bought.has(@village.farms[i].name)))
    }

    if @has_gauge(at) or minutes.gauges_bought.has(farm.name) { gauged.push(at) }
  }

  @weeks.push(Week(week, minutes, @rotation, gauged))
  @proposals.clear()
  @phase = :watering

  spec farms = @village.farms
  prove every at in 0..farms.size { @has_gauge(at) == gauged.has(at) }
  prove every at in 0..farms.size {
    (@has_gauge(at) and not (old self).has_gauge(at)) == minutes.gauges_bought.has(farms[at].name)
  }

  proof one_farm_for_each_name(farms, minutes.gauges_bought)
  prove range_list(0, farms.size).count(at => @has_gauge(at) and not (old self).has_gauge(at))
    == minutes.gauges_bought.size
}

proof fn one_farm_for_each_name(farms: [Farm], names: [Name]) {
  require farms.all_distinct(farm => farm.name) and names.all_distinct(it => it)
  require every name in names { farms.any(farm => farm.name == name) }
  claim range_list(0, farms.size).count(at => names.has(farms[at].name)) == names.size

  last = names.last() else return
  others = names[..names.size - 1]
  one_farm_for_each_name(farms, others)
  found = farms.find_where(farm => farm.name == last) else return
  count_differs_at(
    range_list(0, farms.size),
    found,
    at => others.has(farms[at].name),
    at => names.has(farms[at].name),
  )
}

// The dam follows the rotation for as long as the reservoir lasts.
pub fn Board.next_release(self) -> Flow {
  claim result <= @reservoir

  min(@rotation.release_at(@hour()), @reservoir)
}

// What the dam releases in some hours of a week, if the reservoir holds `liters` when they begin.
pub spec fn dam_releases(rotation: Rotation, liters: Int, from: Int, to: Int) -> [Int] {
  decreases max(to, 0)

  if not 0 <= from < to <= hours_per_week { return [] }
  so_far = dam_releases(rotation, liters, from, to - 1)
  so_far + [min(rotation.release_at(to - 1), liters - so_far.sum())]
}

// This is the `earlier` board with its week run up to the hour `until`. That settles everything on
// it, except what the gauges read in those hours.
pub spec fn Board.is_after_watering(self, earlier: Board, until: Int) -> Bool {
  last = earlier.weeks.size - 1
  if last < 0 or @weeks.size != earlier.weeks.size { return false }

  (week, was) = (@weeks[last], earlier.weeks[last])
  added = dam_releases(earlier.rotation, earlier.reservoir, was.released.size, until)
  next: Phase = if @weeks.size == @village.weeks { :harvested } else { :meeting }
  (@village, @fund, @rotation, @proposals)
      == (earlier.village, earlier.fund, earlier.rotation, earlier.proposals)
    and @weeks[..last] == earlier.weeks[..last]
    and week.continues(was)
    and week.released == was.released + added
    and week.released.size == until
    and @reservoir == earlier.reservoir - added.sum()
    and @phase == if until < hours_per_week { :watering } else { next }
}

pub fn Board.record_hour(edit self, gates: [AtGate]) {
  require @phase is :watering
  claim every gauge in @weeks[@weeks.size - 1].gauges {
    gauge.farm < gates.size and gauge.readings.last() == gates[gauge.farm].arrived
  }

  claim @is_after_watering(old self, (old self).hour() + 1)
  claim @village == old @village and @reservoir == old @reservoir - (old self).next_release()
  claim @releases() == (old self).releases() + [(old self).next_release()]

  release = @next_release()
  @reservoir -= release
  last = @weeks.size - 1
  @weeks[last].record_hour(release, gates)
  prove @weeks == (old @weeks)[..last] + [@weeks[last]]
  prove old @weeks == (old @weeks)[..last] + [(old @weeks)[last]]
  if @weeks[last].released.size == hours_per_week {
    @phase = if @weeks.size == @village.weeks { :harvested } else { :meeting }
  }
}
