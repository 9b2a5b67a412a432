// A whole season: the public board, the hidden canal, and each farmer's private holding.
import json { Json }
import server/store
import ./board { Board }
import ./canal { Canal, released_ago, released_before }
import ./field { Crop, Field, liters_per_mm }
import ./holding { Harvest, Holding, Openings }
import ./layout { Flow, Layout, Silt }
import ./meeting { Ballot, Proposal, votes_for_proposal }
import ./refusal { Refusal }
import ./rotation { Hour, Rotation }
import ./village { hours_from_dam, Name, Village }

pub type Game { pub readonly board: Board, canal: Canal, holdings: List<Holding> }
  claim @holdings.size == @canal.channels.size == @board.village.farms.size

  // The canal's account starts at the reservoir and ends in the fields.
  claim @canal.releases.sum() == @board.village.reservoir_liters - @board.reservoir
  claim @canal.delivered == @holdings.sum(holding => holding.field.received)

  // The canal is always the village's own, and has been sent what the board says was released.
  // allow(slow-guard): a village has at most 24 farms.
  claim every at, reach in @canal.layout.reaches { reach.leads_to(@board.village.farms, at) }
  claim @canal.releases == @board.releases()
  claim every method {
    @canal.layout == old @canal.layout and @board.village == old @board.village
  }

  // No field has had more than left the dam long enough ago to reach it.
  // allow(slow-guard): a season has at most 24 farms and 2,688 hours.
  claim every farm, holding in @holdings {
    holding.field.received
      <= released_before(@canal.releases, @canal.layout.reaches[farm].travel_hours())
  }

  claim every method except [close_meeting] { @board.keeps_decisions_of(old @board) }

  // Each of these says what it puts on the board.
  claim every method except [propose, correct, close_meeting, run, run_hour] {
    @board == old @board
  }

  // **Only a farmer's own move changes the game unseen.** Anything else that left the board alone
  // could be repeated in secret, to probe the holdings by how long replies take.
  claim every method except [play] { @board != old @board or self == old self }

pub Game is store.Row, Equal

pub fn Game.new(village: Village) -> Game {
  claim result.board.village == village and result.canal.layout == Layout(village)

  holdings = List.filled(village.farms.size, Holding {})
  Game { board: Board(village), canal: Canal(Layout(village)), holdings }
}

// **In no game has a field had water that can't have traveled there.** This is measured by the
// village as the facilitator described it, and by the releases that the meeting can read.
pub proof fn no_field_is_ahead_of_the_water(game: Game, farm: Size) {
  require farm < game.holdings.size

  claim game.holdings[farm].field.received
    <= released_before(game.board.releases(), hours_from_dam(game.board.village.farms, farm))

  layout.travel_is_as_described(game.canal.layout, game.board.village.farms, farm)
}

// What a farmer does in private.
pub type Move =
  | plant(Crop)
  | vote(week: Int, ballot: Ballot)
  | set_gate(week: Int, openings: Openings)
  | clear_silt(week: Int, reach: Name)

// This reads only the board and the farmer's own holding.
spec fn Game.allows(self, farm: Size, move: Move) -> Bool {
  holding = @holdings.get(farm) else return false
  is_watering = @board.phase is :watering
  match move {
    :plant(_) => @board.releases().is_empty()
    :vote(week, ballot) => @board.check_ballot(week, ballot) succeeds
    :set_gate(week, _) => is_watering and week == @board.weeks.size
    :clear_silt(week, name) => is_watering
      and week == @board.weeks.size
      and not holding.weeks_worked.has(week)
      and @board.village.farms.any(it => it.name == name)
  }
}

spec fn Game.records(self, earlier: Game, farm: Size, move: Move) -> Bool {
  was = earlier.holdings.get(farm) else return false
  now = @holdings.get(farm) else return false
  match move {
    :plant(crop) => now == Holding { ..was, field: now.field } and now.field.crop == crop
    :vote(_, ballot) => now == Holding { ..was, ballot, before_correction: none }
    :set_gate(_, openings) => now == Holding { ..was, gate: openings }
    :clear_silt(week, name) => now == Holding { ..was, weeks_worked: now.weeks_worked }
      and now.weeks_worked == was.weeks_worked + [week]
      and every at, it in @board.village.farms {
        @canal.channels[at].silt
          == if it.name == name { 0 } else { earlier.canal.channels.get(at)?.silt else 0 }
      }
  }
}

pub fn Game.play(edit self, farm: Size, move: Move) {
  require farm < @holdings.size

  // **A private move leaves no trace** on the board, or in anyone else's holding.
  claim identical(@board, old @board)
  claim every other, holding in @holdings { other == farm or holding == (old @holdings)[other] }
  claim move is :clear_silt(_, _) or @canal == old @canal

  // **A fair move is recorded as it was made,** and any other does nothing.
  claim succeeds == (old self).allows(farm, move)
  claim if succeeds { @records(old self, farm, move) } else { identical(self, old self) }

  // **A vote is for the version that it names,** which is what its proposal says when it's cast.
  claim if succeeds and move is :vote(_, ballot) {
    named = @board.proposals.first_where(it => it.number == ballot.proposal)
    @voted_for(farm) == named?.rotation
      and (ballot.proposal is none or named?.version == (ballot.version else 1))
  }

  match move {
    :plant(crop) => {
      if not @canal.releases.is_empty() { fail Refusal.crop_is_sown }
      @holdings[farm].field = Field(crop)
    }
    :vote(week, ballot) => {
      @board.check_ballot(week, ballot)
      @holdings[farm].ballot = ballot
      @holdings[farm].before_correction = none
    }
    :set_gate(week, openings) => {
      @board.check_time(week, :watering)
      @holdings[farm].gate = openings
    }
    :clear_silt(week, name) => {
      @board.check_time(week, :watering)
      reach = @board.farm_named(name)
      if @holdings[farm].weeks_worked.has(week) { fail Refusal.has_worked }
      @holdings[farm].weeks_worked.push(week)
      @canal.clear_silt(reach)
    }
  }
}

pub fn Game.propose(edit self, week: Int, author: Name?, rotation: Rotation) -> Proposal {
  claim identical(self, Game { ..old self, board: @board })
  claim before Board.propose(_, _, named, proposed) { named == author and proposed == rotation }

  @board.propose(week, author, rotation)
}

// Those who have voted for the proposal keep their ballots, and a copy of what they voted for.
pub fn Game.correct(
  edit self,
  week: Int,
  author: Name?,
  number: Int,
  rotation: Rotation,
) -> Proposal {
  claim before Board.correct(_, in_week, named, which, proposed) {
    in_week == week and named == author and which == number and proposed == rotation
  }

  // The board alone decides on it, so a refusal tells the author nothing about the ballots.
  spec board = old @board
  claim succeeds == (board.check_correction(week, author, number, rotation) succeeds)
  claim if fails Refusal(why) {
    board.check_correction(week, author, number, rotation) fails why
  }

  claim if fails { identical(self, old self) }
  claim if succeeds {
    board.proposals.first_where(it => it.number == number) is some(was)
      and result.version == was.version + (if rotation == was.rotation { 0 } else { 1 })
      and result == Proposal { number, version: result.version, author, rotation }
      and @board.proposals.has(result)
  }

  // **A correction changes nobody's ballot, nor which rotation she voted for.**
  claim @canal == old @canal
  claim every farm, was in old @holdings {
    @holdings[farm] == Holding { ..was, before_correction: @holdings[farm].before_correction }
      and @voted_for(farm) == (old self).voted_for(farm)
  }

  replaced = @board.correct(week, author, number, rotation)
  if replaced != rotation {
    for edit holding in @holdings { holding.note_correction(number, replaced) }
  }

  @board.proposal(number)
}

// What the proposal on a farm's ballot says now.
fn Game.named_rotation(self, farm: Size) -> read Rotation? {
  number = try @holdings[farm].ballot?.proposal
  (try @board.proposals.first_where(it => it.number == number)).rotation
}

// What it said when she voted.
fn Game.voted_for(self, farm: Size) -> read Rotation? {
  if @holdings[farm].before_correction is some(rotation) { return rotation }
  @named_rotation(farm)
}

fn Game.is_vote_outdated(self, farm: Size) -> Bool {
  @holdings[farm].before_correction is some(rotation) and @named_rotation(farm) != rotation
}

// An outdated vote is for no proposal, but the ballot's gauges still count.
fn Game.ballots_to_count(self, voters: [Size]) -> List<Ballot> {
  claim result == @ballots_of(voters)

  voters.filter_map(farm => {
    ballot = try @holdings[farm].ballot
    if @is_vote_outdated(farm) { Ballot { ..ballot, proposal: none } } else { ballot }
  })
}

// A ballot counts for its proposal just when that says what was voted for.
spec fn Game.ballot_of(self, farm: Int) -> Ballot? {
  if not 0 <= farm < @holdings.size { return none }
  ballot = try @holdings[farm].ballot
  is_current = @voted_for(farm) == @named_rotation(farm)
  if is_current { ballot } else { Ballot { version: ballot.version, gauges: ballot.gauges } }
}

pub spec fn Game.ballots_of(self, voters: [Int]) -> [Ballot] {
  voters.filter_map(farm => @ballot_of(farm))
}

spec fn Game.backers(self, voters: [Int], rotation: Rotation) -> Int {
  voters.count(farm => 0 <= farm < @holdings.size and @voted_for(farm) == rotation)
}

// `voters` has the farms that have a player.
pub fn Game.close_meeting(edit self, week: Int, voters: [Size]) {
  claim succeeds == (old @board.phase is :meeting and week == old @board.weeks.size + 1)
  claim if fails { identical(self, old self) }
  claim if succeeds {
    @board.obeys_vote(old @board, (old self).ballots_of(voters), voters.size)
  }

  claim @canal == old @canal
  claim every farm, was in old @holdings {
    @holdings[farm].field == was.field and @holdings[farm].weeks_worked == was.weeks_worked
  }

  // The count is handed those ballots, and nothing else that's private.
  claim before Board.close_meeting(_, _, ballots, players) {
    ballots == (old self).ballots_of(voters) and players == voters.size
  }

  // No ballot is left to be counted again next week.
  claim if succeeds {
    every holding in @holdings { holding.ballot is none and holding.before_correction is none }
  }

  @board.close_meeting(week, @ballots_to_count(voters), voters.size)
  for farm, edit holding in @holdings {
    holding.start_week(@board.village.farms[farm].name, @board.rotation)
  }
}

// **No rotation comes in unless most of the players voted for that very rotation,** however its
// proposal was corrected. Closing a meeting claims what this requires.
pub proof fn no_rotation_is_swapped_in(game: Game, voters: [Int], after: Board) {
  require after.obeys_vote(game.board, game.ballots_of(voters), voters.size)

  claim after.rotation == game.board.rotation
    or 2 * game.backers(voters, after.rotation) > voters.size

  ballots = game.ballots_of(voters)
  carried = game.board.proposals.first_where(
    it => 2 * votes_for_proposal(ballots, it.number) > voters.size
  ) else return
  votes_are_from_backers(game, voters, carried)
}

proof fn votes_are_from_backers(game: Game, voters: [Int], proposal: Proposal) {
  require game.board.proposals.first_where(it => it.number == proposal.number) == proposal
  claim votes_for_proposal(game.ballots_of(voters), proposal.number)
    == voters.count(farm => game.ballot_of(farm)?.proposal == proposal.number)
    <= game.backers(voters, proposal.rotation)

  if voters.size > 0 {
    votes_are_from_backers(game, voters[..voters.size - 1], proposal)
  }
}

// Runs the week up to the hour `until`. That isn't a count of hours, so a repeat runs none twice.
pub fn Game.run(edit self, week: Int, until: Hour) {
  spec earlier = old @board
  claim succeeds
    == (earlier.phase is :watering and week == earlier.weeks.size and earlier.hour() <= until)
  claim if fails { identical(self, old self) }

  // **The board gains those hours, each once, and its gauges' readings of them.**
  claim if succeeds { @board.is_after_watering(earlier, until) }
  claim never uses Board.record_hour except [Game.run_hour]

  // The canal keeps the same time, and nothing but its hours changes a holding.
  claim every farm, was in old @holdings { @holdings[farm].keeps_choices_of(was) }
  claim if succeeds {
    @canal.releases.size == old @canal.releases.size + until - earlier.hour()
  }

  claim if until == earlier.hour() { @holdings == old @holdings }

  @board.check_time(week, :watering)
  if until < @board.hour() { fail Refusal.hour_is_past }
  for hour in @board.hour()..until {
    invariant @board.is_after_watering(old @board, hour)
    invariant @canal.releases.size == old @canal.releases.size + hour - (old @board).hour()
    invariant if hour == (old @board).hour() { @holdings == old @holdings }
    invariant every farm, was in old @holdings { @holdings[farm].keeps_choices_of(was) }

    @run_hour()
  }

  if @board.phase is :meeting { @canal.settle_silt() }
}

fn Game.run_hour(edit self) {
  claim @board.is_after_watering(old @board, (old @board).hour() + 1)

  // Each field gets the part of what came to its gate that its own farmer's plan asks for.
  claim every farm, was in old @holdings {
    arrived = (old @canal).channels[farm].parcels.last() else 0
    @holdings[farm].keeps_choices_of(was)
      and @holdings[farm].field.received
        == was.field.received + arrived * was.opening_at((old @board).hour()) / 100
  }

  // A gauge reads the water that has come to the end of its reach, before the gate takes any.
  claim every gauge in @board.weeks[@board.weeks.size - 1].gauges {
    gauge.readings.last() == (old @canal).channels[gauge.farm].parcels.last()
  }

  // **No field gets water early.** In any hour, it gets no more than was released as long ago as
  // water takes to reach it.
  claim every farm, holding in @holdings {
    holding.field.received - (old @holdings)[farm].field.received
      <= released_ago(@canal.releases, hours_from_dam(@board.village.farms, farm))
  }

  // **No water enters a branch while its fork is diverted toward others.**
  claim every at, farm in @board.village.farms {
    if (old @board).rotation.diverts_from(farm, @board.village.farms, (old @board).hour()) {
      @canal.channels[at].parcels[0] == 0
    }
  }

  prove every farm in 0..@holdings.size {
    @canal.layout.reaches[farm].travel_hours() == hours_from_dam(@board.village.farms, farm)
  } by {
    layout.travel_is_as_described(@canal.layout, @board.village.farms, farm)
  }

  hour = @board.hour()
  openings = @holdings.map(holding => holding.opening_at(hour))
  named = @board.rotation.named_at(@board.village.farms, hour)
  prove every at, farm in @board.village.farms {
    if @board.rotation.diverts_from(farm, @board.village.farms, hour) {
      @canal.layout.passes_over(at, named)
    }
  }

  gates = @canal.flow(@board.next_release(), openings, named)
  for farm, edit holding in @holdings { holding.pass_hour(gates[farm].taken) }

  @board.record_hour(gates)
}

// How far the season has got: the meetings that have closed, and the hours that have been run.
pub fn Game.clock(self) -> (Size, Size) { (@board.weeks.size, @canal.releases.size) }

// Whether the moves that a farm had made in the `earlier` game still stand. The end of a meeting
// uses up her ballot and resets her gate, and only the hours change her field.
pub fn Game.keeps_moves(self, earlier: Game, farm: Size) -> Bool {
  was = earlier.holdings.get(farm) else return true
  now = @holdings.get(farm) else return false
  has_met = @board.weeks.size > earlier.board.weeks.size
  has_run = @canal.releases.size > earlier.canal.releases.size
  keeps_vote = earlier.voted_for(farm) is none or @voted_for(farm) == earlier.voted_for(farm)
  (now.field.crop == was.field.crop and now.weeks_worked == was.weeks_worked)
    and (has_met or (now.ballot == was.ballot and keeps_vote and now.gate == was.gate))
    and (has_run or now.field == was.field)
}

// What a farmer sees of her own farm.
pub data Farmstead {
  farm: Name,
  crop: Crop,
  soil_mm: Int,
  received_liters: Int,
  drained_liters: Int,
  received_by_hour: List<Flow>,
  expected_kg: Int,
  silt: Silt,  // In the reach that ends at her gate.
  gate: Openings,
  ballot: Ballot?,
  outdated_vote: Rotation??,  // What she voted for. It's left out unless her vote is outdated.
  weeks_worked: List<Int>,
  harvest: Harvest?,
}

pub Farmstead is Json { writes_null = true }

pub fn Game.farmstead(self, farm: Size) -> Farmstead {
  holding = @holdings[farm]
  fund_share = @board.fund / @holdings.size
  Farmstead {
    farm: @board.village.farms[farm].name,
    crop: holding.field.crop,
    soil_mm: holding.field.soil / liters_per_mm,
    received_liters: holding.field.received,
    drained_liters: holding.field.drained,
    received_by_hour: holding.received_by_hour,
    expected_kg: holding.field.yield_kg(),
    silt: @canal.channels[farm].silt,
    gate: holding.gate,
    ballot: holding.ballot,
    outdated_vote: if @is_vote_outdated(farm) { some(holding.before_correction) } else { none },
    weeks_worked: holding.weeks_worked,
    harvest: if @board.phase is :harvested { holding.harvest(fund_share) } else { none },
  }
}

// The two agree in one farm's holding, and in the silt that she can see from her gate.
pub spec fn Game.has_same_farm(self, other: Game, farm: Int) -> Bool {
  @holdings.get(farm) == other.holdings.get(farm)
    and @canal.channels.get(farm)?.silt == other.canal.channels.get(farm)?.silt
}
