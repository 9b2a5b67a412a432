// Whole seasons on generated canals, checked against what the test knows the farmers really did.
import ./board { Board }
import ./layout { Flow }
import ./canal { Percent }
import ./game { Game }
import ./helpers { DrawnFarms, drawn_village }
import ./holding { Opening }
import ./meeting { Ballot }
import ./report
import ./rotation { Hour, Release, Rotation, Turn }
import ./village { Village }

// `farm` is taken modulo the number of farms.
data Span { farm: u8, from: u8, hours: u8 }

data DrawnWeek {
  releases: List<(Span, u16)>,
  turns: List<Span>,
  keeps_rotation: Bool,
  gauges: [Bool; 24],
  thefts: List<(Span, Percent)>,
  clearing: (Hour, u8)?,
}

type DrawnWeeks = List<DrawnWeek> where 1 <= it.size <= 3

fn Span.start(self) -> Hour { Int(@from) % 168 }
fn Span.end(self) -> Hour { min(@start() + 1 + @hours, 168) }

fn name_of(village: Village, farm: u8) -> Text { village.farms[farm % village.farms.size].name }

// The first farm is the only voter, so she carries whatever she proposes.
fn hold_meeting(edit game: Game, number: Int, drawn: DrawnWeek) {
  village = game.board.village
  releases = drawn.releases.first_items(20).map(((span, flow)) => {
    Release { from: span.start(), to: span.end(), liters_per_hour: Int(flow) }
  })

  turns = drawn.turns.first_items(20).map(span => {
    Turn { farm: name_of(village, span.farm), from: span.start(), to: span.end() }
  })

  _ = game.propose(number, none, Rotation { releases, turns })

  var ballot = Ballot { proposal: if drawn.keeps_rotation { none } else { 1 } }
  for at, farm in village.farms {
    if drawn.gauges[at] and not game.board.has_gauge(at) { ballot.gauges.push(farm.name) }
  }

  game.play(0, :vote(number, ballot))
  game.close_meeting(number, [0])
}

// `received` has what each farm got in each hour of the season.
data Season { board: Board, received: List<List<Flow>> }

fn play_season(farms: DrawnFarms, weeks: DrawnWeeks) -> Season {
  var received = List.filled(farms.size, List<Flow>())
  var game = Game(Village { ..drawn_village(farms, weeks.size), fund: 10_000 })
  for at, drawn in weeks {
    number = at + 1
    hold_meeting(edit game, number, drawn)
    for (span, percent) in drawn.thefts.first_items(3) {
      farm = span.farm % farms.size
      theft = Opening { from: span.start(), to: span.end(), percent }
      game.play(farm, :set_gate(number, game.farmstead(farm).gate + [theft]))
    }

    if drawn.clearing is some((hour, reach)) {
      game.run(number, min(hour, 167))
      game.play(0, :clear_silt(number, name_of(game.board.village, reach)))
    }

    game.run(number, 168)
    for farm, edit hours in received { hours.extend(game.farmstead(farm).received_by_hour) }
  }

  Season { board: game.board, received }
}

fn Season.travel_hours(self, name: Str) -> Int {
  farm = @board.village.farms[@board.farm_named(name)]
  farm.hours + if farm.below is some(above) { @travel_hours(above) } else { 0 }
}

fn Season.took_out_of_turn(self, name: Str, hour: Int) -> Bool {
  @received[@board.farm_named(name)][hour] > 0
    and not @board.weeks[hour / 168].rotation.is_turn_of(name, hour % 168)
}

test "a report is short only when a farm that it names took that very water out of turn" (
  farms: DrawnFarms,
  weeks: DrawnWeeks,
) {
  set_time_limit(120s)
  season = play_season(farms, weeks)
  board = season.board
  for at, week in board.weeks {
    for finding in report.findings(board.village, board.weeks.get(at - 1), week) {
      expect finding.is_turn_broken == not finding.short_hours.is_empty()
      for hour in finding.short_hours {
        left_dam = at * 168 + hour - season.travel_hours(finding.gauge)
        expect finding.farms.any(name => {
          season.took_out_of_turn(name, left_dam + season.travel_hours(name))
        })
      }
    }
  }
}

test "the fields together never get more of an hour's water than left the dam" (
  farms: DrawnFarms,
  weeks: DrawnWeeks,
) {
  set_time_limit(120s)
  season = play_season(farms, weeks)
  var left = season.board.weeks.flat_map(week => week.released)
  for at, farm in season.board.village.farms {
    travel = season.travel_hours(farm.name)
    expect season.received[at][..travel].sum() == 0
    for left_dam, liters in season.received[at][travel..] {
      expect liters <= left[left_dam]
      left[left_dam] -= liters
    }
  }
}
