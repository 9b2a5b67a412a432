// What a rotation would deliver if everyone kept their turns. It's worked out on a canal of its own
// from what's on the board, so it gives away nothing about the real one.
import json { Json }
import ./board { Board }
import ./canal { Canal, Percent }
import ./layout { Flow, Layout }
import ./rotation { hours_per_week, Rotation }
import ./village { Name }

// `liters` is of this week's release, whenever that arrives. `from_last_week_liters` is what she
// gets this week of last week's.
pub data Share is Json { farm: Name, liters: Int, from_last_week_liters: Int }

pub data Forecast is Json {
  released_liters: Int,
  delivered_liters: Int,
  lost_liters: Int,
  spilled_liters: Int,
  in_canal_liters: Int,  // Still on its way at the harvest.
  farms: List<Share>,
}

// Follows this week's whole release until it has left the canal or the season ends, with the turns
// and diversions repeating. It supposes that nobody has cleared any silt.
pub fn of(board: Board, rotation: Rotation) -> Forecast {
  var canal = empty_canal(board, board.week_number())
  openings = openings_by_hour(board, rotation)
  diverted_to = rotation.diverted_to_by_hour(board.village.farms)
  var reservoir = reservoir_at_meeting(board)
  var farms = board.village.farms.map(farm => {
    Share { farm: farm.name, liters: 0, from_last_week_liters: 0 }
  })

  // Each hour's water travels apart from the rest, so last week's can be followed by itself.
  var leftover = canal_at_meeting(board)
  for hour in 0..hours_per_week {
    if leftover.liters_in_transit() == 0 { break }
    for at, gate in leftover.flow(0, openings[hour], diverted_to[hour]) {
      farms[at].from_last_week_liters += gate.taken
    }
  }

  weeks = if board.week_number() == board.village.weeks { 1 } else { 2 }
  for elapsed in 0..weeks * hours_per_week {
    if elapsed == hours_per_week { canal.settle_silt() }

    hour = elapsed % hours_per_week
    release: Flow = if elapsed < hours_per_week {
      min(rotation.release_at(hour), reservoir)
    } else {
      0
    }

    reservoir -= release
    for at, gate in canal.flow(release, openings[hour], diverted_to[hour]) {
      farms[at].liters += gate.taken
    }
  }

  Forecast {
    released_liters: canal.releases.sum(),
    delivered_liters: canal.delivered,
    lost_liters: canal.lost,
    spilled_liters: canal.spilled,
    in_canal_liters: canal.liters_in_transit(),
    farms,
  }
}

// The forecast that a rotation would have as a proposal this week.
pub fn try_out(board: Board, rotation: Rotation) -> Forecast {
  board.check_rotation(rotation)
  of(board, rotation)
}

// It has the silt that this week would have if none had ever been cleared.
fn empty_canal(board: Board, week: Int) -> Canal {
  var canal = Canal(Layout(board.village))
  for _ in 1..week { canal.settle_silt() }

  canal
}

// The canal as last week would have left it, if turns were kept. Water crosses it in less than a
// week, so none is older than that.
fn canal_at_meeting(board: Board) -> Canal {
  last_week = board.weeks.get(board.week_number() - 2) else return empty_canal(board, 1)
  var canal = empty_canal(board, last_week.number)
  openings = openings_by_hour(board, last_week.rotation)
  diverted_to = last_week.rotation.diverted_to_by_hour(board.village.farms)
  for hour, release in last_week.released {
    _ = canal.flow(release, openings[hour], diverted_to[hour])
  }

  canal.settle_silt()
  canal
}

fn reservoir_at_meeting(board: Board) -> Int {
  board.reservoir + (board.weeks.get(board.week_number() - 1)?.released.sum() else 0)
}

// For each hour of the week, how far each gate is open.
fn openings_by_hour(board: Board, rotation: Rotation) -> List<List<Percent>> {
  var openings = List.filled(hours_per_week, List<Percent>.filled(board.village.farms.size, 0))
  for turn in rotation.turns {
    farm = board.farm_named(turn.farm)
    for hour in turn.from..turn.to { openings[hour][farm] = 100 }
  }

  openings
}
