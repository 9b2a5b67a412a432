// What a farmer sees of her own farm.
part of game

pub data Farmstead {
  farm: Name,
  crop: Crop,
  soil_mm: Int,
  received_liters: Int,
  drained_liters: Int,
  received_by_hour: List<Flow>,
  expected_kg: Int,
  silt: Silt,  // In the reach that ends at her gate.
  gate: Openings,
  ballot: Ballot?,
  // What she voted for, if her vote is outdated. Otherwise the reply has to leave this field out.
  // It writes a plain optional's none as null, and leaves out only the outer none of a double one.
  outdated_vote: Rotation??,
  weeks_worked: List<Int>,
  harvest: Harvest?,
}

pub Farmstead is Json { writes_null = true }

pub fn Game.farmstead(self, farm: Size) -> Farmstead {
  holding = @holdings[farm]
  fund_share = @board.fund / @holdings.size
  Farmstead {
    farm: @board.village.farms[farm].name,
    crop: holding.field.crop,
    soil_mm: holding.field.soil / liters_per_mm,
    received_liters: holding.field.received,
    drained_liters: holding.field.drained,
    received_by_hour: holding.received_by_hour,
    expected_kg: holding.field.yield_kg(),
    silt: @canal.channels[farm].silt,
    gate: holding.gate,
    ballot: holding.ballot,
    outdated_vote: if @outdated_vote(farm) is some(rotation) { some(some(rotation)) } else { none },
    weeks_worked: holding.weeks_worked,
    harvest: if @board.phase is :harvested { holding.harvest(fund_share) } else { none },
  }
}

// The two agree in one farm's holding, and in the silt that she can see from her gate.
pub spec fn Game.has_same_farm(self, other: Game, farm: Int) -> Bool {
  @holdings.get(farm) == other.holdings.get(farm)
    and @canal.channels.get(farm)?.silt == other.canal.channels.get(farm)?.silt
}
