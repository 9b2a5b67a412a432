import ./game { Game }
import ./helpers { DrawnFarms, drawn_village }
import ./rotation { Release }
import ./village { Setup }

test "a forecast is what the farms then get if they keep their turns" {
  var game = Game(Setup { name: "Long", weeks: 12 }.village())
  for week in 1..=8 {
    game.close_meeting(week, [])
    game.run(week, 168)
  }

  // The silt has stopped growing, so as much water is carried into this week as out of it.
  expected = of(game.board, game.board.rotation).farms
  game.close_meeting(9, [])
  game.run(9, 168)
  for farm, share in expected {
    expect game.farmstead(farm).received_by_hour.sum() == share.liters
  }
}

test "a forecast accounts for all that's released" (farms: DrawnFarms, flow: Flow) {
  board = Board(drawn_village(farms))
  releases: List<Release> = [Release { from: 0, to: 168, liters_per_hour: flow }]
  seen = of(board, Rotation { releases, turns: board.rotation.turns })
  expect seen.released_liters == min(168 * flow, board.reservoir)
  expect seen.released_liters == seen.delivered_liters + seen.lost_liters + seen.spilled_liters
  expect seen.delivered_liters == seen.farms.sum(it => it.liters)
}
