// Worked examples of diversions, in a village with one fork of three branches.
import ./forecast
import ./game { Game }
import ./holding { Opening }
import ./layout { Flow }
import ./meeting { Ballot }
import ./report { Finding }
import ./rotation { Diversion, Diversions, Release, Rotation, Turn }
import ./village { Farm, Name, Setup }

const top = 0
const east = 1
const west = 2
const south = 3

fn ditch(name: Text, below: Text?) -> Farm { Farm { name, below, hours: 1, seepage: 0 } }

fn ditches() -> Game {
  farms: List<Farm> = [
    ditch("Top", none),
    ditch("East", "Top"),
    ditch("West", "Top"),
    ditch("South", "Top"),
    ditch("Far", "South"),
  ]
  Game(
    Setup { name: "Ditches", weeks: 2, reservoir_liters: 10_000_000, fund: 200, farms }.village()
  )
}

// The first meeting also buys gauges at East and West.
fn adopt(edit game: Game, releases: List<Release>, diversions: Diversions) {
  week = game.board.week_number()
  turns = ["East", "West", "South"].map(farm => Turn { farm, from: 0, to: 168 })
  _ = game.propose(week, none, Rotation { releases, turns, diversions })
  gauges: List<Name> = if week == 1 { ["East", "West"] } else { [] }
  game.play(top, :vote(week, Ballot { proposal: 1, gauges }))
  game.close_meeting(week, [top])
}

fn release(from: Int, to: Int) -> Release { Release { from, to, liters_per_hour: 10_000 } }
fn divert(toward: Text, from: Int, to: Int) -> Diversion { Diversion { toward, from, to } }
fn received(game: Game, farm: Size) -> List<Flow> { game.farmstead(farm).received_by_hour }

// The fork sends four hours of water east, then east and south, then every way, and then west.
fn four_ways(copies: Size = 1) -> Game {
  var game = ditches()
  diversions = [divert("East", 1, 2), divert("East", 2, 3), divert("West", 4, 5)]
  adopt(edit game, [release(0, 4)], List.filled(copies, divert("South", 2, 3)) + diversions)
  game
}

test "the named branches share the stream by their farms, however often they're named" {
  var game = four_ways(copies: each(1, 2))
  game.run(1, 168)
  expect received(game, east)[2..6] == [9_780, 3_219, 2_399, 0]
  expect received(game, west)[2..6] == [0, 0, 2_399, 9_780]
  expect received(game, south)[2..6] == [0, 6_501, 4_861, 0]
}

// East's, and then West's.
fn findings(game: Game, week: Int) -> List<Finding> {
  report.findings(game.board.village, game.board.record_of(week - 1), game.board.weeks[week - 1])
}

test "water that's diverted away from a gauge isn't judged" {
  var game = four_ways()
  game.run(1, 168)
  expect findings(game, 1).map(it => (it.hours_judged, it.is_turn_broken))
    == [(165, false), (164, false)]
}

test "a theft from a diverted stream is reported" {
  var game = four_ways()
  game.play(top, :set_gate(1, [Opening { from: 1, to: 2, percent: 50 }]))
  game.run(1, 168)
  expect received(game, east)[2] == 4_860

  [at_east, at_west] = findings(game, 1) else panic("there are two gauges")
  expect at_east.is_turn_broken and at_east.farms == ["Top"]
  expect at_east.short_hours == [2] and at_east.missing_liters == 4_920
  expect not at_west.is_turn_broken
}

test "a forecast follows the diversions" {
  board = four_ways().board
  expect forecast.of(board, board.rotation).farms.map(it => it.liters)
    == [0, 9_780 + 3_219 + 2_399, 2_399 + 9_780, 6_501 + 4_861, 0]
}

// The first week ends with an hour's water on each side of the fork, and the second turns the fork.
fn across_the_weeks_end() -> Game {
  var game = ditches()
  adopt(edit game, [release(166, 168)], [divert("East", 0, 168)])
  game.run(1, 168)
  adopt(edit game, [], [divert("West", 0, 168)])
  game.run(2, 168)
  game
}

test "water meets the rotation that's in force when it reaches the fork" {
  game = across_the_weeks_end()
  expect received(game, east)[0] == 9_780 and received(game, west)[1] == 9_750
  expect List.filled_by(5, farm => game.farmstead(farm).received_liters) == [0, 9_780, 9_750, 0, 0]
}

test "a finding goes by the diversions that the water met, in whichever week" {
  game = across_the_weeks_end()
  found = findings(game, 1) + findings(game, 2)
  expect found.map(it => it.hours_judged) == [166, 0, 1, 167]
  expect not found.any(it => it.is_turn_broken)
}

test "water that was diverted away above a gauge's stretch isn't judged either" {
  var game = ditches()
  rotation = Rotation {
    releases: [release(0, 168)],
    turns: [],
    diversions: [divert("East", 1, 11)],
  }

  _ = game.propose(1, none, rotation)
  game.play(top, :vote(1, Ballot { proposal: 1, gauges: ["South", "Far"] }))
  game.close_meeting(1, [top])
  game.run(1, 168)

  // Far's gauge is checked against South's, which read nothing before hour 0.
  expect findings(game, 1)[1].hours_judged == 168 - 1 - 10
}
