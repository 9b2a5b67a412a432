import ./game { Game }
import ./helpers { DrawnFarm, DrawnFarms, drawn_village, usual_village }
import ./meeting { Ballot }
import ./village { Farm, Setup }

fn plan_of(slots: [(Str, Int)], liters_per_hour: Flow = 12_500) -> Plan {
  Plan { liters_per_hour, order: slots.map(((farm, hours)) => Slot { farm, hours }) }
}

test "equal slots in the usual village spill nothing" {
  village = usual_village()
  draft = of(Board(village), plan_of(village.farms.map(farm => (farm.name[..], 28))))
  expect draft.rotation.releases == [Release { from: 0, to: 168, liters_per_hour: 12_500 }]
  expect draft.rotation.turns.map(it => "{it.farm} {it.from}-{it.to}").join(", ")
    == "Headgate 2-30, Fork 33-61, Mill 64-92, Sandy End 97-125, Acacia 121-149, "
      + "Last Ditch 155-168, Last Ditch 0-15"
  expect draft.rotation.diversions.map(it => "{it.toward} {it.from}-{it.to}").join(", ")
    == "Mill 61-117, Acacia 0-5, Acacia 117-168"

  seen = draft.forecast
  expect (seen.released_liters, seen.delivered_liters, seen.lost_liters, seen.spilled_liters)
    == (2_100_000, 1_720_694, 379_306, 0)
  expect seen.farms.map(it => it.liters) == [334_852, 313_068, 292_376, 249_536, 285_712, 245_150]
}

test "the dam is diverted like any fork, and what the branch can't hold spills" {
  farms = ["Left", "Right"].map(name => Farm { name, hours: 1, seepage: 0 })
  board = Board(Setup { name: "Two", reservoir_liters: 1_000_000, farms }.village())
  draft = of(board, plan_of([("Right", 1)], 20_000))
  expect draft.rotation == Rotation {
    releases: [Release { from: 0, to: 1, liters_per_hour: 20_000 }],
    turns: [Turn { farm: "Right", from: 1, to: 2 }],
    diversions: [Diversion { toward: "Right", from: 0, to: 1 }],
  }

  expect draft.forecast.spilled_liters == 9_200 and draft.forecast.lost_liters == 114
  expect draft.forecast.farms.map(it => it.liters) == [0, 10_686]
}

test "an order names each farm once, and fits in a week" {
  board = Board(usual_village())
  expect of(board, plan_of([("Mill", 169), ("Mill", 1), ("Nowhere", 1)])) fails Refusal.unknown_farm
  expect of(board, plan_of([("Mill", 169), ("Mill", 1)])) fails Refusal.repeated_farm
  expect of(board, plan_of([
    ("Mill", 100),
    ("Acacia", each(69, 169, Int.max_value())),
  ])) fails Refusal.too_many_hours
  expect of(board, plan_of([("Mill", 168)])).rotation.turns
    == [Turn { farm: "Mill", from: 0, to: 168 }]
}

// The farm, and those whose gates its water passes.
fn way_to(village: Village, name: Str) -> List<Farm> {
  farm = village.farms.first_where(it => it.name == name) else panic("the village has this farm")
  if farm.below is some(above) { way_to(village, above) + [farm] } else { [farm] }
}

// Follows each hour's water from the dam to the farm whose slot it is. The draft has to divert each
// fork as that water passes, give her a turn when it arrives, and have nothing else. Then this
// plays three weeks under it.
fn expect_whole_stream_in_turn(village: Village, plan: Plan) {
  var game = Game(village)
  rotation = rotation_for(game.board, plan)
  owners = plan.order.flat_map(slot => List.filled(slot.hours, slot.farm))
  expect rotation.releases
    == [Release { from: 0, to: owners.size, liters_per_hour: plan.liters_per_hour }]

  var turns = Set<(Text, Int)>(), diversions = Set<(Text, Int)>()
  for left_dam, owner in owners {
    var hour = left_dam
    for farm in way_to(village, owner) {
      is_at_fork = village.farms.any(it => it.below == farm.below and it.name != farm.name)
      if is_at_fork { diversions.add((farm.name, hour % 168)) }
      hour += farm.hours
    }

    turns.add((owner, hour % 168))
  }

  expect turns == Set.of(rotation.turns.flat_map(it => hours_of(it.farm, it.from, it.to)))
  expect diversions
    == Set.of(rotation.diversions.flat_map(it => hours_of(it.toward, it.from, it.to)))

  _ = game.propose(1, none, rotation)
  game.play(0, :vote(1, Ballot { proposal: 1 }))
  for week in 1..=3 {
    game.close_meeting(week, [0])
    game.run(week, 168)
    for at, farm in village.farms {
      travel = way_to(village, farm.name).sum(it => it.hours)
      for hour, liters in game.farmstead(at).received_by_hour {
        left_dam = (week - 1) * 168 + hour - travel
        if liters > 0 {
          expect left_dam >= 0 and owners.get(left_dam % 168) == farm.name
        }
      }
    }
  }

  // Every reach holds this much, however silted it is.
  if plan.liters_per_hour <= 3_000 * village.farms.size {
    expect forecast.of(game.board, rotation).spilled_liters == 0
  }
}

fn hours_of(name: Str, from: Int, to: Int) -> List<(Text, Int)> {
  List.filled_by(to - from, at => (name, from + at))
}

test "week after week, each farm gets the water of her own slot and no other" (
  farms: DrawnFarms,
  first: (u8, u8),
  others: List<(u8, u8)>,
  fills_week: Bool,
  flow: u16,
) {
  set_time_limit(120s)
  village = drawn_village(farms)
  var order = List<Slot>(), left = 168
  for (farm, length) in [first] + others {
    name = village.farms[farm % farms.size].name
    if left == 0 or order.any(slot => slot.farm == name) { continue }
    hours = min(1 + Int(length) % 40, left)
    order.push(Slot { farm: name, hours })
    left -= hours
  }

  if fills_week { order[0].hours += left }
  expect_whole_stream_in_turn(village, Plan { liters_per_hour: Int(flow), order })
}

test "a draft for the canal with the most forks on the way can be proposed" {
  // The dam feeds two farms, and so does the second of each pair.
  farms = List.filled_by(24, at => DrawnFarm { up: u8(at % 2), hours: 6, seepage: 0 })
  village = drawn_village(farms)
  expect village.farms.sum(farm => way_to(village, farm.name).size) == 156

  stride = each(1, 5, 7, 11, 13, 23)
  order = List.filled_by(24, at => Slot { farm: village.farms[at * stride % 24].name, hours: 7 })
  expect_whole_stream_in_turn(village, Plan { liters_per_hour: 15_000, order })
}
