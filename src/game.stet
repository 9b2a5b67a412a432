// A whole season: the public board, the hidden canal, and each farmer's private holding.
import json { Json }
import server/store
import ./board { Board }
import ./canal { Canal, released_ago }
import ./field { Crop, Field, liters_per_mm }
import ./holding { Harvest, Holding, Openings }
import ./layout { Flow, Layout, Silt }
import ./meeting { Ballot, Proposal }
import ./refusal { Refusal }
import ./rotation { Hour, Rotation }
import ./village { Name, Village }

pub type Game { pub readonly board: Board, canal: Canal, holdings: List<Holding> }
  claim @holdings.size == @canal.channels.size == @board.village.farms.size

  // The canal's account starts at the reservoir and ends in the fields.
  claim @canal.releases.sum() == @board.village.reservoir_liters - @board.reservoir
  claim @canal.delivered == @holdings.sum(holding => holding.field.received)

pub Game is store.Row, Equal

pub fn Game.new(village: Village) -> Game {
  claim result.board.village == village and result.canal.layout == Layout(village)

  holdings = List.filled(village.farms.size, Holding {})
  Game { board: Board(village), canal: Canal(Layout(village)), holdings }
}

// What a farmer does in private.
pub type Move =
  | plant(Crop)
  | vote(week: Int, ballot: Ballot)
  | set_gate(week: Int, openings: Openings)
  | clear_silt(week: Int, reach: Name)

pub fn Game.play(edit self, farm: Size, move: Move) {
  require farm < @holdings.size

  // **A private move leaves no trace** on the board, or in anyone else's holding.
  claim identical(@board, old @board)
  claim every other, holding in @holdings { other == farm or holding == (old @holdings)[other] }

  match move {
    :plant(crop) => {
      if not @canal.releases.is_empty() { fail Refusal.crop_is_sown }
      @holdings[farm].field = Field(crop)
    }
    :vote(week, ballot) => {
      @board.check_ballot(week, ballot)
      @holdings[farm].ballot = ballot
    }
    :set_gate(week, openings) => {
      @board.check_time(week, :watering)
      @holdings[farm].gate = openings
    }
    :clear_silt(week, name) => {
      @board.check_time(week, :watering)
      reach = @board.farm_named(name)
      if @holdings[farm].weeks_worked.has(week) { fail Refusal.has_worked }
      @holdings[farm].weeks_worked.push(week)
      @canal.clear_silt(reach)
    }
  }
}

pub fn Game.propose(edit self, week: Int, author: Name?, rotation: Rotation) -> Proposal {
  @board.propose(week, author, rotation)
}

// `voters` has the farms that have a player.
pub fn Game.close_meeting(edit self, week: Int, voters: [Size]) {
  @board.close_meeting(week, voters.filter_map(farm => @holdings[farm].ballot), voters.size)
  for farm, edit holding in @holdings {
    holding.start_week(@board.village.farms[farm].name, @board.rotation)
  }
}

// Runs the week up to the hour `until`. That isn't a count of hours, so a repeat runs none twice.
pub fn Game.run(edit self, week: Int, until: Hour) {
  @board.check_time(week, :watering)
  if until < @board.hour() { fail Refusal.hour_is_past }
  for _ in @board.hour()..until { @run_hour() }

  if @board.phase is :meeting { @canal.settle_silt() }
}

fn Game.run_hour(edit self) {
  // **No field gets water early.** In any hour, it gets no more than was released as long ago as
  // water takes to reach it.
  claim every farm, holding in @holdings {
    holding.field.received - (old @holdings)[farm].field.received
      <= released_ago(@canal.releases, @canal.layout.reaches[farm].travel_hours())
  }

  hour = @board.hour()
  gates = @canal.flow(@board.next_release(), @holdings.map(holding => holding.opening_at(hour)))
  for farm, edit holding in @holdings { holding.pass_hour(gates[farm].taken) }

  @board.record_hour(gates)
}

// What a farmer sees of her own farm.
pub data Farmstead {
  farm: Name,
  crop: Crop,
  soil_mm: Int,
  received_liters: Int,
  drained_liters: Int,
  received_by_hour: List<Flow>,
  expected_kg: Int,
  silt: Silt,  // In the reach that ends at her gate.
  gate: Openings,
  ballot: Ballot?,
  weeks_worked: List<Int>,
  harvest: Harvest?,
}

pub Farmstead is Json { writes_null = true }

pub fn Game.farmstead(self, farm: Size) -> Farmstead {
  holding = @holdings[farm]
  fund_share = @board.fund / @holdings.size
  Farmstead {
    farm: @board.village.farms[farm].name,
    crop: holding.field.crop,
    soil_mm: holding.field.soil / liters_per_mm,
    received_liters: holding.field.received,
    drained_liters: holding.field.drained,
    received_by_hour: holding.received_by_hour,
    expected_kg: holding.field.yield_kg(),
    silt: @canal.channels[farm].silt,
    gate: holding.gate,
    ballot: holding.ballot,
    weeks_worked: holding.weeks_worked,
    harvest: if @board.phase is :harvested { holding.harvest(fund_share) } else { none },
  }
}

// Nothing of a neighbor's holding shows in it.
pub proof fn farmstead_hides_neighbors(a: Game, b: Game, farm: Size) {
  require farm < a.holdings.size and farm < b.holdings.size
  require identical(a.board, b.board) and identical(a.holdings[farm], b.holdings[farm])
  require a.canal.channels[farm].silt == b.canal.channels[farm].silt

  claim a.farmstead(farm) == b.farmstead(farm)
}
