// The replies that everyone in a game may read. They're made from its board alone.
import json { Json }
import ./board { Board, Phase }
import ./layout { Layout }
import ./meeting { Proposal }
import ./room { Room }
import ./rotation { Rotation }
import ./village { Name }

pub data FarmView {
  name: Name,
  below: Name?,
  hours: Int,
  seepage: Int,
  hours_from_dam: Int,
  has_player: Bool,
  has_gauge: Bool,
}

pub data GameView {
  id: Text,
  name: Name,
  your_farm: Name?,
  weeks: Int,
  week: Int,
  phase: Phase,
  hour: Int,
  reservoir_liters: Int,
  fund: Int,
  farms: List<FarmView>,
  rotation: Rotation,
  proposals: List<Proposal>,
}

pub GameView is Json { writes_null = true }

pub fn game(id: Str, room: Room, member: Str) -> GameView {
  board = room.board(member)
  GameView {
    id,
    name: board.village.name,
    your_farm: room.farm_name(member),
    weeks: board.village.weeks,
    week: board.week_number(),
    phase: board.phase,
    hour: board.hour(),
    reservoir_liters: board.reservoir,
    fund: board.fund,
    farms: farms(board, room.played_farms()),
    rotation: board.rotation,
    proposals: board.proposals,
  }
}

fn farms(board: Board, played: [Size]) -> List<FarmView> {
  reaches = Layout(board.village).reaches
  List.filled_by(reaches.size, at => {
    farm = board.village.farms[at]
    FarmView {
      name: farm.name,
      below: farm.below,
      hours: farm.hours,
      seepage: farm.seepage,
      hours_from_dam: reaches[at].travel_hours(),
      has_player: played.has(at),
      has_gauge: board.has_gauge(at),
    }
  })
}

pub data Summary { id: Text, name: Name, your_farm: Name?, week: Int, phase: Phase }
pub Summary is Json { writes_null = true }

pub fn summary(id: Str, room: Room, member: Str) -> Summary {
  board = room.board(member)
  Summary {
    id,
    name: board.village.name,
    your_farm: room.farm_name(member),
    week: board.week_number(),
    phase: board.phase,
  }
}
