// What a rotation would deliver if everyone kept their turns. It's worked out on a canal of its own
// from what's on the board, so it gives away nothing about the real one.
import json { Json }
import ./board { Board }
import ./canal { AtGate, Canal, Percent }
import ./layout { Flow, Layout }
import ./rotation { Hour, hours_per_week, Rotation }
import ./village { Name, Village }
import ./week { Week }

// `liters` is of this week's release, whenever that arrives. `from_last_week_liters` is what she
// gets this week of last week's.
pub data Share is Json { farm: Name, liters: Int, from_last_week_liters: Int }

pub data Forecast is Json {
  released_liters: Int,
  delivered_liters: Int,
  lost_liters: Int,
  spilled_liters: Int,
  in_canal_liters: Int,  // Still on its way at the harvest.
  farms: List<Share>,
}

// It supposes that nobody has cleared any silt. Each hour's water travels apart from the rest, so
// this week's and last week's can each be followed by itself.
pub fn of(board: Board, rotation: Rotation) -> Forecast {
  schedule = Schedule(board, rotation)
  (liters, canal) = follow_this_weeks_water(board, rotation, schedule)
  from_last_week = follow_last_weeks_water(board, schedule)
  Forecast {
    released_liters: canal.releases.sum(),
    delivered_liters: canal.delivered,
    lost_liters: canal.lost,
    spilled_liters: canal.spilled,
    in_canal_liters: canal.liters_in_transit(),
    farms: List.filled_by(liters.size, at => Share {
      farm: board.village.farms[at].name,
      liters: liters[at],
      from_last_week_liters: from_last_week[at],
    }),
  }
}

// The forecast that a rotation would have as a proposal this week.
pub fn try_out(board: Board, rotation: Rotation) -> Forecast {
  board.check_rotation(rotation)
  of(board, rotation)
}

// How a rotation sets the gates and the forks in each hour of the week, if turns are kept.
type Schedule { openings: List<List<Percent>>, diverted_to: List<List<Size>> }

fn Schedule.new(board: Board, rotation: Rotation) -> Schedule {
  var openings = List.filled(hours_per_week, List<Percent>.filled(board.village.farms.size, 0))
  for turn in rotation.turns {
    farm = board.farm_named(turn.farm)
    for hour in turn.from..turn.to { openings[hour][farm] = 100 }
  }

  Schedule { openings, diverted_to: rotation.diverted_to_by_hour(board.village.farms) }
}

fn Schedule.run_hour(self, edit canal: Canal, hour: Hour, release: Flow) -> List<AtGate> {
  canal.flow(release, @openings[hour], @diverted_to[hour])
}

// Follows the week's whole release until it has left the canal or the season ends, with the
// schedule repeating next week. Returns each farm's liters, and the canal with its accounts.
fn follow_this_weeks_water(
  board: Board,
  rotation: Rotation,
  schedule: Schedule,
) -> (List<Int>, Canal) {
  var liters = List.filled(board.village.farms.size, 0)
  var canal = dry_canal(board.village, board.week_number())
  var reservoir = reservoir_at_meeting(board)
  for hour in 0..hours_per_week {
    release: Flow = min(rotation.release_at(hour), reservoir)
    reservoir -= release
    add_taken(edit liters, schedule.run_hour(edit canal, hour, release))
  }

  if board.week_number() < board.village.weeks {
    canal.settle_silt()
    drain(edit canal, schedule, edit liters)
  }

  (liters, canal)
}

// Returns each farm's liters of the water that last week left in the canal.
fn follow_last_weeks_water(board: Board, schedule: Schedule) -> List<Int> {
  var liters = List.filled(board.village.farms.size, 0)
  last_week = board.record_of(board.week_number() - 1) else return liters
  var canal = canal_after(board, last_week)
  drain(edit canal, schedule, edit liters)
  liters
}

// The canal as the given week would have left it, if turns were kept. It can start dry, since water
// crosses it in less than a week.
fn canal_after(board: Board, week: Week) -> Canal {
  schedule = Schedule(board, week.rotation)
  var canal = dry_canal(board.village, week.number)
  for hour, release in week.released { _ = schedule.run_hour(edit canal, hour, release) }

  canal.settle_silt()
  canal
}

// Runs a week with the dam shut, and adds what each farm takes to her `liters`.
fn drain(edit canal: Canal, schedule: Schedule, edit liters: List<Int>) {
  for hour in 0..hours_per_week {
    if canal.liters_in_transit() == 0 { break }
    add_taken(edit liters, schedule.run_hour(edit canal, hour, 0))
  }
}

fn add_taken(edit liters: List<Int>, gates: [AtGate]) {
  for farm, gate in gates { liters[farm] += gate.taken }
}

// It has no water, and the silt that it would have in the given week if none had been cleared.
fn dry_canal(village: Village, week: Int) -> Canal {
  var canal = Canal(Layout(village))
  for _ in 1..week { canal.settle_silt() }

  canal
}

fn reservoir_at_meeting(board: Board) -> Int {
  board.reservoir + (board.record_of(board.week_number())?.released.sum() else 0)
}
