// What one farmer keeps to herself: her field, her gate, her ballot and her work on the silt.
import json { Json }
import ./canal { Percent }
import ./field { Field }
import ./layout { Flow }
import ./meeting { Ballot }
import ./rotation { Hour, Rotation }

pub data Opening is Json { from: Hour, to: Hour, percent: Percent = 100 }
  where from < to, "`from` has to be before `to`"

pub type Openings = List<Opening> where it.size <= 200

// The wages that a farmer gives up for a day of clearing silt.
const day_wage = 20

pub data Holding {
  field: Field = Field(),
  ballot: Ballot? = none,  // For the meeting that's open.
  // What the ballot's proposal said when she voted, if it has been corrected since. The top of
  // src/game/votes.stet says why it's kept.
  before_correction: Rotation? = none,
  gate: Openings = [],
  received_by_hour: List<Flow> = [],  // In the latest week of watering.
  weeks_worked: List<Int> = [],
}

// What the farmer chose is as it was.
pub spec fn Holding.keeps_choices_of(self, earlier: Holding) -> Bool {
  (@field.crop, @ballot, @gate, @weeks_worked)
      == (earlier.field.crop, earlier.ballot, earlier.gate, earlier.weeks_worked)
    and @before_correction == earlier.before_correction
}

// Until its farmer says otherwise, a gate is open in its turns and at no other time.
pub fn Holding.start_week(edit self, farm: Str, rotation: Rotation) {
  claim @field == old @field and @weeks_worked == old @weeks_worked
  claim @ballot is none and @before_correction is none
  claim every turn in rotation.turns {
    if turn.farm == farm {
      @gate.has(Opening { from: turn.from, to: turn.to, percent: 100 })
    }
  }

  claim every it in @gate {
    rotation.turns.any(turn => turn.farm == farm and turn.from == it.from and turn.to == it.to)
  }

  turns = rotation.turns.filter(turn => turn.farm == farm)
  @gate = turns.map(turn => Opening { from: turn.from, to: turn.to })
  @ballot = none
  @before_correction = none
  @received_by_hour.clear()
}

// Where openings overlap, the widest applies.
pub fn Holding.opening_at(self, hour: Hour) -> Percent {
  claim never panics
  claim every it in @gate {
    if it.from <= hour < it.to { result >= it.percent }
  }

  claim result == 0 or @gate.any(it => it.from <= hour < it.to and it.percent == result)

  var widest: Percent = 0
  for opening in @gate {
    if opening.from <= hour < opening.to { widest = max(widest, opening.percent) }
  }

  widest
}

pub fn Holding.pass_hour(edit self, water: Flow) {
  claim @field.received == old @field.received + water

  @field.pass_hour(water)
  @received_by_hour.push(water)
}

// All but `kg` are in coins.
pub data Harvest is Json {
  kg: Int,
  sales: Int,
  fund_share: Int,
  seed_cost: Int,
  lost_wages: Int,
  earnings: Int,
}

pub fn Holding.harvest(self, fund_share: Size) -> Harvest {
  sales = @field.sales()
  seed_cost = @field.crop.seed_cost
  lost_wages = day_wage * @weeks_worked.size
  earnings = sales + fund_share - seed_cost - lost_wages
  Harvest { kg: @field.yield_kg(), sales, fund_share, seed_cost, lost_wages, earnings }
}
