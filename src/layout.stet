// The shape of the canal, and what each reach does to the water in it. All of this is public.
// Reach number n ends at the gate of farm number n.
import server/store
import ./village { hours_from_dam, max_farms, Farm, ReachHours, Seepage, Village }

// The liters that pass a point in one hour.
pub type Flow = Int where 0 <= it <= 1_000_000

// 0 is a clean reach, and 100 is one that's choked.
pub type Silt = Int where 0 <= it <= 100

const capacity_per_farm = 6_000

// The liters that wet a reach's bed each hour, however little is flowing. So a trickle never gets
// to the tail, and a short, strong release wastes less than a long, weak one.
const wetting_liters = 60

pub data Reach {
  upstream: Size?,   // The reach that feeds this one, or none for the dam.
  hours_above: Int,  // How long water takes from the dam to the start of this reach.
  hours: ReachHours,
  seepage: Seepage,
  capacity: Flow,
  farms_served: Int,  // Its own farm, and all of those below it.
  // At a fork, the branches take their water in order. This counts the farms that share what the
  // earlier ones have left: those that this branch serves, and those that the later ones do.
  farms_sharing: Int,
} where 0 <= hours_above <= 6 * max_farms, 1 <= farms_served <= farms_sharing <= 1 << 32

// Saved games have these two under their earlier names.
pub Reach is store.Row {
  farms_served as "part"
  farms_sharing as "whole"
}

// How long water takes from the dam to the gate at the end of this reach.
pub fn Reach.travel_hours(self) -> Int { @hours_above + @hours }

// The part of `inflow` that stays within the banks. A choked reach holds half as much.
pub fn Reach.holds(self, inflow: Flow, silt: Silt) -> Flow {
  claim result <= inflow

  min(inflow, @capacity * (200 - silt) / 200)
}

// What's left of some water after an hour in this reach. Silt slows it, so that more seeps away.
pub fn Reach.after_an_hour(self, water: Flow, silt: Silt) -> Flow {
  claim result <= water

  max(water * (1_000 - @seepage - silt / 4) / 1_000 - wetting_liters, 0)
}

pub type Layout { pub readonly reaches: List<Reach> }
  // A reach starts where the one that feeds it ends.
  claim every at, reach in @reaches {
    match reach.upstream {
      none => reach.hours_above == 0
      some(above) => above < at and reach.hours_above == @reaches[above].travel_hours()
    }
  }

pub Layout is store.Row, Equal

// Whether the farm's water comes through reach `at`.
pub fn Layout.serves(self, at: Size, farm: Size) -> Bool {
  var reach = farm
  while reach != at { reach = @reaches[reach].upstream else return false }

  true
}

// The fork is diverted to another of its branches, and not to this one.
pub spec fn Layout.passes_over(self, at: Int, diverted_to: [Size]) -> Bool {
  0 <= at < @reaches.size and not diverted_to.has(at) and any other, reach in @reaches {
    diverted_to.has(other) and reach.upstream == @reaches[at].upstream
  }
}

// Whether the fork at the top of reach `at` sends all its water down other branches. `diverted_to`
// has the reaches that diversions feed in this hour, each once.
pub fn Layout.is_shut(self, at: Size, diverted_to: [Size]) -> Bool {
  not diverted_to.has(at)
    and diverted_to.any(other => @reaches[other].upstream == @reaches[at].upstream)
}

// What goes down reach `at`, of the water that the earlier branches of its fork left `waiting`. At
// a fork that's diverted, the branches that are fed share it as if there were no others.
pub fn Layout.share_of(self, at: Size, waiting: Flow, diverted_to: [Size]) -> Flow {
  claim result <= waiting
  claim if @passes_over(at, diverted_to) { result == 0 }

  if @is_shut(at, diverted_to) { return 0 }

  reach = @reaches[at]
  sharing = if diverted_to.has(at) {
    @farms_sharing_diversion(at, diverted_to)
  } else {
    reach.farms_sharing
  }

  waiting * reach.farms_served / sharing
}

// Like a reach's `farms_sharing`, but of the later branches it counts just those that are fed.
fn Layout.farms_sharing_diversion(self, at: Size, diverted_to: [Size]) -> Int {
  claim result >= @reaches[at].farms_served

  reach = @reaches[at]
  var farms = reach.farms_served
  for other in diverted_to {
    if other > at and @reaches[other].upstream == reach.upstream {
      farms += @reaches[other].farms_served
    }
  }

  farms
}

// The reach is as long and as leaky as the facilitator said, and starts where she said.
pub fn Reach.leads_to(self, farms: [Farm], at: Int) -> Bool {
  0 <= at < farms.size
    and @hours == farms[at].hours
    and @seepage == farms[at].seepage
    and (@upstream is none) == (farms[at].below is none)
    and @upstream == farms[..at].find_where(farm => farm.name == farms[at].below)
}

// If they all are, the travel times that a layout keeps are the village's.
pub proof fn travel_is_as_described(layout: Layout, farms: [Farm], at: Size) {
  require at < layout.reaches.size, every i, reach in layout.reaches { reach.leads_to(farms, i) }
  claim layout.reaches[at].travel_hours() == hours_from_dam(farms, at)
  decreases at

  if layout.reaches[at].upstream is some(above) { travel_is_as_described(layout, farms, above) }
}

pub fn Layout.new(village: Village) -> Layout {
  // The canal is the one that the facilitator described.
  claim result.reaches.size == village.farms.size
  claim every at, reach in result.reaches { reach.leads_to(village.farms, at) }

  farms = village.farms
  served = farms_served(farms)
  var reaches = List<Reach>()
  for at, farm in farms {
    upstream = position_above(farms, at)
    reaches.push(Reach {
      upstream,
      hours_above: if upstream is some(above) { reaches[above].travel_hours() } else { 0 },
      hours: farm.hours,
      seepage: farm.seepage,
      capacity: capacity_per_farm * farms.size,
      farms_served: served[at],
      farms_sharing: served_from(farms, served, at),
    })
  }

  Layout { reaches }
}

fn position_above(farms: [Farm], at: Size) -> Size? {
  name = try farms[at].below
  farms[..at].find_where(farm => farm.name == name) else panic("a farm is below an earlier one")
}

// For each reach, the number of farms whose water comes through it.
fn farms_served(farms: [Farm]) -> List<Int> {
  var served = List.filled(farms.size, 1)
  for at in reverse 0..farms.size {
    if position_above(farms, at) is some(above) { served[above] += served[at] }
  }

  served
}

// The farms served by reach `first` and by the later branches of the same fork.
fn served_from(farms: [Farm], served: [Int], first: Size) -> Int {
  var total = 0
  for at in first..farms.size {
    if farms[at].below == farms[first].below { total += served[at] }
  }

  total
}
