// One farm's hectare: its soil, its crop and what that yields.
import json { Json }
import server/store
import ./layout { Flow }

// `thirst` is the liters that a crop drinks in an hour. For each percent of that which it goes
// without, it loses `sensitivity` hundredths of a percent of its yield. Prices are in coins.
pub table Crop | thirst: Flow | sensitivity: Int | best_kg: Int | price_per_ton: Int
    | seed_cost: Int {
  millet | 1_200 | 80  | 1_500  | 240 | 20
  maize  | 2_100 | 125 | 4_000  | 190 | 100
  onions | 3_000 | 170 | 10_000 | 130 | 300
}

pub Crop is Json

// A millimeter of water on a hectare.
pub const liters_per_mm = 10_000

const soil_capacity = 80 * liters_per_mm

pub type SoilWater = Int where 0 <= it <= soil_capacity

pub type Field {
  pub readonly crop: Crop = :maize,
  pub readonly soil: SoilWater = 30 * liters_per_mm,
  pub readonly received: Size = 0,
  pub readonly drained: Size = 0,  // Came when the soil was full, and was wasted.
  wanted: Size = 0,
  drunk: Size = 0,
}
  claim @drunk <= @wanted

pub Field is store.Row, Equal

pub fn Field.new(crop: Crop = :maize) -> Field {
  claim result.received == 0 and result.crop == crop

  Field { crop }
}

pub fn Field.pass_hour(edit self, water: Flow) {
  claim @received == old @received + water and @crop == old @crop

  // Water is drunk, drained or kept in the soil, and comes from nowhere but the gate.
  claim @soil + @drunk + @drained == old @soil + old @drunk + old @drained + water

  drink = min(@soil + water, @crop.thirst)
  left = @soil + water - drink
  @soil = min(left, soil_capacity)
  @drained += left - @soil
  @received += water
  @wanted += @crop.thirst
  @drunk += drink
}

// The harvest, if the rest of the season goes as it has so far.
pub fn Field.yield_kg(self) -> Int {
  claim 0 <= result <= @crop.best_kg

  if @wanted == 0 { return @crop.best_kg }
  lost_kg = i128(@wanted - @drunk) * @crop.best_kg * @crop.sensitivity / (100 * @wanted)
  Int(max(@crop.best_kg - lost_kg, 0))
}

pub fn Field.sales(self) -> Int { @yield_kg() * @crop.price_per_ton / 1_000 }
