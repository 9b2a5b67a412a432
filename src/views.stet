// The replies that everyone in a game may read. They're made from its board alone.
import json { Json }
import ./board { Board, Phase }
import ./layout { Flow, Layout }
import ./meeting { Minutes, Proposal }
import ./refusal { Refusal }
import ./report { Finding }
import ./room { Room }
import ./rotation { Rotation }
import ./village { Name }

pub data FarmView {
  name: Name,
  below: Name?,
  hours: Int,
  seepage: Int,
  hours_from_dam: Int,
  has_player: Bool,
  has_gauge: Bool,
}

pub data GameView {
  id: Text,
  name: Name,
  your_farm: Name?,
  weeks: Int,
  week: Int,
  phase: Phase,
  hour: Int,
  reservoir_liters: Int,
  fund: Int,
  farms: List<FarmView>,
  rotation: Rotation,
  proposals: List<Proposal>,
}

pub GameView is Json { writes_null = true }

pub fn game(id: Str, room: Room, member: Str) -> GameView {
  board = room.board(member)
  GameView {
    id,
    name: board.village.name,
    your_farm: room.farm_name(member),
    weeks: board.village.weeks,
    week: board.week_number(),
    phase: board.phase,
    hour: board.hour(),
    reservoir_liters: board.reservoir,
    fund: board.fund,
    farms: farms(board, room.played_farms()),
    rotation: board.rotation,
    proposals: board.proposals,
  }
}

fn farms(board: Board, played: [Size]) -> List<FarmView> {
  reaches = Layout(board.village).reaches
  List.filled_by(reaches.size, at => {
    farm = board.village.farms[at]
    FarmView {
      name: farm.name,
      below: farm.below,
      hours: farm.hours,
      seepage: farm.seepage,
      hours_from_dam: reaches[at].travel_hours(),
      has_player: played.has(at),
      has_gauge: board.has_gauge(at),
    }
  })
}

pub data Summary { id: Text, name: Name, your_farm: Name?, week: Int, phase: Phase }
pub Summary is Json { writes_null = true }

pub fn summary(id: Str, room: Room, member: Str) -> Summary {
  board = room.board(member)
  Summary {
    id,
    name: board.village.name,
    your_farm: room.farm_name(member),
    week: board.week_number(),
    phase: board.phase,
  }
}

pub data GaugeView { farm: Name, liters_by_hour: List<Flow> }

pub data WeekReport {
  week: Int,
  hours_run: Int,
  meeting: Minutes,
  rotation: Rotation,
  released_liters: Int,
  findings: List<Finding>,
  released_by_hour: List<Flow>,
  gauges: List<GaugeView>,
}

pub WeekReport is Json { writes_null = true }

// A week has a report from when its meeting closes, which covers the hours that have been run.
pub fn week_report(board: Board, number: Int) -> WeekReport {
  if not 1 <= number <= board.weeks.size { fail Refusal.not_found }
  week = board.weeks[number - 1]
  WeekReport {
    week: number,
    hours_run: week.released.size,
    meeting: week.minutes,
    rotation: week.rotation,
    released_liters: week.released.sum(),
    findings: report.findings(board.village, board.record_of(number - 1), week),
    released_by_hour: week.released,
    gauges: week.gauges.map(gauge => {
      GaugeView { farm: board.village.farms[gauge.farm].name, liters_by_hour: gauge.readings }
    }),
  }
}
