// What a farmer does in private.
part of game

pub type Move =
  | plant(Crop)
  | vote(week: Int, ballot: Ballot)
  | set_gate(week: Int, openings: Openings)
  | clear_silt(week: Int, reach: Name)

// This reads only the board and the farmer's own holding.
spec fn Game.allows(self, farm: Size, move: Move) -> Bool {
  holding = @holdings.get(farm) else return false
  is_watering = @board.phase is :watering
  match move {
    :plant(_) => @board.releases().is_empty()
    :vote(week, ballot) => @board.check_ballot(week, ballot) succeeds
    :set_gate(week, _) => is_watering and week == @board.weeks.size
    :clear_silt(week, name) => is_watering
      and week == @board.weeks.size
      and not holding.weeks_worked.has(week)
      and @board.village.farms.any(it => it.name == name)
  }
}

spec fn Game.records(self, earlier: Game, farm: Size, move: Move) -> Bool {
  was = earlier.holdings.get(farm) else return false
  now = @holdings.get(farm) else return false
  match move {
    :plant(crop) => now == Holding { ..was, field: now.field } and now.field.crop == crop
    :vote(_, ballot) => now == Holding { ..was, ballot, before_correction: none }
    :set_gate(_, openings) => now == Holding { ..was, gate: openings }
    :clear_silt(week, name) => now == Holding { ..was, weeks_worked: now.weeks_worked }
      and now.weeks_worked == was.weeks_worked + [week]
      and every at, it in @board.village.farms {
        @canal.channels[at].silt
          == if it.name == name { 0 } else { earlier.canal.channels.get(at)?.silt else 0 }
      }
  }
}

pub fn Game.play(edit self, farm: Size, move: Move) {
  require farm < @holdings.size

  // **A private move leaves no trace** on the board, or in anyone else's holding.
  claim identical(@board, old @board)
  claim every other, holding in @holdings { other == farm or holding == (old @holdings)[other] }
  claim move is :clear_silt(_, _) or @canal == old @canal

  // **A fair move is recorded as it was made,** and any other does nothing.
  claim succeeds == (old self).allows(farm, move)
  claim if succeeds { @records(old self, farm, move) } else { identical(self, old self) }

  // **A vote is for the version that it names,** which is what its proposal says when it's cast.
  claim if succeeds and move is :vote(_, ballot) {
    chosen = @board.proposals.first_where(it => it.number == ballot.proposal)
    @voted_for(farm) == chosen?.rotation
      and (ballot.proposal is none or chosen?.version == (ballot.version else 1))
  }

  match move {
    :plant(crop) => {
      if not @canal.releases.is_empty() { fail Refusal.crop_is_sown }
      @holdings[farm].field = Field(crop)
    }
    :vote(week, ballot) => {
      @board.check_ballot(week, ballot)
      @holdings[farm].ballot = ballot
      @holdings[farm].before_correction = none  // This vote is for what's proposed now.
    }
    :set_gate(week, openings) => {
      @board.check_time(week, :watering)
      @holdings[farm].gate = openings
    }
    :clear_silt(week, name) => {
      @board.check_time(week, :watering)
      reach = @board.farm_named(name)
      if @holdings[farm].weeks_worked.has(week) { fail Refusal.has_worked }
      @holdings[farm].weeks_worked.push(week)
      @canal.clear_silt(reach)
    }
  }
}

// Whether the moves that a farm had made in the `earlier` game still stand. The end of a meeting
// uses up her ballot and resets her gate, and only the hours change her field.
pub fn Game.keeps_moves(self, earlier: Game, farm: Size) -> Bool {
  was = earlier.holdings.get(farm) else return true
  now = @holdings.get(farm) else return false
  has_met = @board.weeks.size > earlier.board.weeks.size
  has_run = @canal.releases.size > earlier.canal.releases.size
  keeps_vote = earlier.voted_for(farm) is none or @voted_for(farm) == earlier.voted_for(farm)
  (now.field.crop == was.field.crop and now.weeks_worked == was.weeks_worked)
    and (has_met or (now.ballot == was.ballot and keeps_vote and now.gate == was.gate))
    and (has_run or now.field == was.field)
}
