// A week's agreement: when the dam releases water, which way the forks send it, and when each farm
// may open its gate.
import json { Json }
import ./layout { Flow, Layout }
import ./village { Farm, Name, Village }

pub const hours_per_week = 168

// An hour of the week, counted from 0. A span includes `from` and stops before `to`, so the whole
// week is from 0 to 168.
pub type Hour = Int where 0 <= it <= hours_per_week

pub data Release is Json { from: Hour, to: Hour, liters_per_hour: Flow }
  where from < to, "`from` has to be before `to`"

// The hours are those at the farm's gate, so a turn has to allow for the water's journey.
pub data Turn is Json { farm: Name, from: Hour, to: Hour }
  where from < to, "`from` has to be before `to`"

// `toward` is the first farm on one of a fork's branches, and the hours are those at the fork.
pub data Diversion is Json { toward: Name, from: Hour, to: Hour }
  where from < to, "`from` has to be before `to`"

pub type Diversions = List<Diversion> where it.size <= 200

pub data Rotation is Json {
  releases: List<Release>,
  turns: List<Turn>,
  diversions: Diversions = [],
}
  where releases.size <= hours_per_week and turns.size <= 200,
    "may have up to 168 releases and 200 turns"

// Where releases overlap, the largest applies.
pub fn Rotation.release_at(self, hour: Hour) -> Flow {
  claim never panics
  claim every it in @releases {
    if it.from <= hour < it.to { result >= it.liters_per_hour }
  }

  claim result == 0 or @releases.any(it => it.from <= hour < it.to and it.liters_per_hour == result)

  var largest: Flow = 0
  for release in @releases {
    if release.from <= hour < release.to { largest = max(largest, release.liters_per_hour) }
  }

  largest
}

pub fn Rotation.is_turn_of(self, farm: Str, hour: Hour) -> Bool {
  @turns.any(turn => turn.from <= hour < turn.to and turn.farm == farm)
}

pub spec fn Rotation.diverts_toward(self, farm: Name, hour: Int) -> Bool {
  any it in @diversions { it.toward == farm and it.from <= hour < it.to }
}

// The fork above this farm is diverted in this hour, and only toward other branches.
pub spec fn Rotation.diverts_from(self, farm: Farm, farms: [Farm], hour: Int) -> Bool {
  not @diverts_toward(farm.name, hour) and any other in farms {
    other.below == farm.below and @diverts_toward(other.name, hour)
  }
}

// The reaches that diversions feed in this hour, each once.
pub fn Rotation.diverted_to_in(self, farms: [Farm], hour: Hour) -> List<Size> {
  claim every at in result { at < farms.size }
  claim every at, farm in farms { result.has(at) == @diverts_toward(farm.name, hour) }

  var diverted_to = List<Size>()
  for at, farm in farms {
    if @diversions.any(it => it.from <= hour < it.to and it.toward == farm.name) {
      diverted_to.push(at)
    }
  }

  diverted_to
}

// The same for each hour of the week, which is much quicker than asking about them one by one.
pub fn Rotation.diverted_to_by_hour(self, farms: [Farm]) -> List<List<Size>> {
  var diverted_to = List.filled(hours_per_week, List<Size>())
  for at, farm in farms {
    for diversion in @diversions {
      if diversion.toward != farm.name { continue }
      for hour in diversion.from..diversion.to {
        if diverted_to[hour].last() != at { diverted_to[hour].push(at) }
      }
    }
  }

  diverted_to
}

// The rotation that a village starts with. It spreads the reservoir evenly over the season, and
// gives each farm, from the head down, a turn that would be an equal share if nothing seeped away.
// That's what the tail has to argue with.
pub fn customary(village: Village) -> Rotation {
  reaches = Layout(village).reaches
  var turns = List<Turn>()
  var ends = List<Int>()  // When the last of each farm's share leaves the dam.
  for at, reach in reaches {
    start = if reach.upstream is some(above) { ends[above] } else { 0 }
    hours = (hours_per_week - start) / reach.farms_served
    ends.push(start + hours)
    turns.append(turns_from(village.farms[at].name, start + reach.travel_hours(), hours))
  }

  even_flow = village.reservoir_liters / (village.weeks * hours_per_week)
  liters_per_hour = min(even_flow, reaches[0].capacity)
  Rotation { releases: [Release { from: 0, to: hours_per_week, liters_per_hour }], turns }
}

// The turn lies in this many hours from `start`, which go on from 0 after the week's end.
pub spec fn Turn.is_within(self, start: Int, hours: Int) -> Bool {
  every hour in @from..@to { (hour - start).floor_mod(hours_per_week) < hours }
}

// A turn that would run past the end of the week goes on at its start.
pub fn turns_from(farm: Name, start: Size, hours: Hour) -> List<Turn> {
  claim every turn in result { turn.farm == farm and turn.is_within(start, hours) }

  if hours == hours_per_week { return [Turn { farm, from: 0, to: hours_per_week }] }
  from = start % hours_per_week
  to = from + hours
  if to <= hours_per_week { return [Turn { farm, from, to }] }
  [Turn { farm, from, to: hours_per_week }, Turn { farm, from: 0, to: to - hours_per_week }]
}
