import ./game { Game }
import ./helpers { DrawnFarm, DrawnFarms, drawn_village }
import ./rotation { Release }
import ./village { Setup }

test "a forecast is what the farms then get if they keep their turns" {
  var game = Game(Setup { name: "Long", weeks: 12 }.village())
  for week in 1..=8 {
    game.close_meeting(week, [])
    game.run(week, 168)
  }

  // The silt has stopped growing, so as much water is carried into this week as out of it.
  expected = of(game.board, game.board.rotation).farms
  game.close_meeting(9, [])
  game.run(9, 168)
  for farm, share in expected {
    expect game.farmstead(farm).received_by_hour.sum() == share.liters
  }
}

test "a forecast accounts for all that's released" (farms: DrawnFarms, flow: Flow) {
  board = Board(drawn_village(farms))
  releases: List<Release> = [Release { from: 0, to: 168, liters_per_hour: flow }]
  seen = of(board, Rotation { releases, turns: board.rotation.turns })
  expect seen.released_liters == min(168 * flow, board.reservoir)
  expect seen.released_liters == seen.delivered_liters + seen.lost_liters + seen.spilled_liters
  expect seen.delivered_liters == seen.farms.sum(it => it.liters)
}

test "a forecast in midweek doesn't tell the tail that its water is gone" {
  var game = Game(Setup { name: "Short", weeks: 1 }.village())
  game.close_meeting(1, [])
  game.run(1, 100)
  expect of(game.board, game.board.rotation).farms[3]
    == Share { farm: "Sandy End", liters: 182_019, from_last_week_liters: 0 }
}

test "a forecast doesn't promise the tail what next week's silt or the harvest will take" {
  (weeks, liters) = each((2, 75_140), (1, 0))
  farms = List.filled(24, DrawnFarm { up: 0, hours: 6, seepage: 0 })
  board = Board(drawn_village(farms, weeks))
  expect of(board, board.rotation).farms[23].liters == liters
}

test "last week's water is followed down the longest canal, in the season's last week too" {
  var game = Game(drawn_village(List.filled(24, DrawnFarm { up: 0, hours: 6, seepage: 0 }), 2))
  for week in 1..=2 {
    game.close_meeting(week, [])
    game.run(week, 168)
  }

  expect of(game.board, game.board.rotation).farms[23].from_last_week_liters == 75_140
  expect game.farmstead(23).received_liters == 75_140
}
