// What a facilitator sets up: the farms, where they lie on the canal, and what they share.
// Everyone in the game knows all of it.
import json { Json }
import unicode

pub const max_farms = 24
pub const max_weeks = 16

pub type Name = Text where 1 <= it.size <= 80 and it == unicode.trim(it)
pub type Weeks = Int where 1 <= it <= max_weeks
pub type Reservoir = Int where 0 <= it <= 1_000_000_000
pub type Fund = Int where 0 <= it <= 1_000_000

// With at most six hours between gates, water crosses the longest canal in less than a week.
pub type ReachHours = Int where 1 <= it <= 6

// The thousandths of its water that a clean reach loses each hour.
pub type Seepage = Int where 0 <= it <= 100

// A farm of one hectare, and the reach of the canal that ends at its gate. The reach starts at the
// gate of the farm that it's `below`, or else at the dam. Two farms below the same one make a fork.
pub data Farm is Json {
  name: Name,
  below: Name? = none,
  hours: ReachHours = 3,
  seepage: Seepage = 12,
}

pub data Village is Json {
  name: Name,
  weeks: Weeks,
  reservoir_liters: Reservoir,
  fund: Fund,
  farms: List<Farm>,
} where 2 <= farms.size <= max_farms

pub fn Village.has_distinct_names(self) -> Bool {
  every at, farm in @farms {
    every earlier in 0..at { @farms[earlier].name != farm.name }
  }
}

// Whether the farm is just below a fork: a gate, or the dam, that feeds two or more reaches.
pub fn Village.starts_branch(self, farm: Size) -> Bool {
  @farms.count(other => other.below == @farms[farm].below) >= 2
}

// How long water takes from the dam to a farm's gate, from the facilitator's own description.
pub spec fn hours_from_dam(farms: [Farm], at: Int) -> Int {
  decreases max(at, 0)

  if not 0 <= at < farms.size { return 0 }
  above = farms[..at].find_where(farm => farm.name == farms[at].below) else return farms[at].hours
  hours_from_dam(farms, above) + farms[at].hours
}

// A village as it's asked for, which only needs a name.
pub data Setup is Json {
  name: Name,
  weeks: Weeks = 8,
  reservoir_liters: Reservoir? = none,
  fund: Fund = 120,
  farms: List<Farm>? = none,
}

pub type BadSetup = farm_count | repeated_name | unknown_neighbor

// This would grow maize on every farm if none of it were lost on the way.
const usual_liters_per_farm_week = 350_000

const usual_farms: List<Farm> = [
  Farm { name: "Headgate", hours: 2 },
  Farm { name: "Fork", below: "Headgate" },
  Farm { name: "Mill", below: "Fork" },
  Farm { name: "Sandy End", below: "Mill", hours: 5, seepage: 20 },
  Farm { name: "Acacia", below: "Fork", hours: 4 },
  Farm { name: "Last Ditch", below: "Acacia", hours: 6 },
]

pub fn Setup.village(self) -> Village {
  claim if succeeds { result.has_distinct_names() }

  farms = @farms else usual_farms
  if not 2 <= farms.size <= max_farms { fail BadSetup.farm_count }
  for at, farm in farms {
    earlier = farms[..at]
    if earlier.any(other => unicode.name_key(other.name) == unicode.name_key(farm.name)) {
      fail BadSetup.repeated_name
    }

    // Listing each farm after the one above it rules out a loop in the canal.
    if farm.below is some(above) and not earlier.any(other => other.name == above) {
      fail BadSetup.unknown_neighbor
    }
  }

  reservoir_liters = @reservoir_liters else usual_liters_per_farm_week * farms.size * @weeks
  Village { name: @name, weeks: @weeks, reservoir_liters, fund: @fund, farms }
}
