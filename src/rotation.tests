import ./canal { Canal, Percent }
import ./helpers { DrawnFarms, drawn_village, usual_village }

test "the customary turns go from the head down, and allow for the journey" {
  rotation = customary(usual_village())
  expect rotation.releases == [Release { from: 0, to: 168, liters_per_hour: 12_500 }]
  expect rotation.turns.map(turn => "{turn.farm} {turn.from}-{turn.to}").join(", ")
    == "Headgate 2-30, Fork 33-61, Mill 64-120, Sandy End 125-168, Sandy End 0-13, "
      + "Acacia 65-121, Last Ditch 127-168, Last Ditch 0-15"
}

test "a turn includes its first hour and not its last" {
  rotation = customary(usual_village())
  expect [1, 2, 29, 30].map(hour => rotation.is_turn_of("Headgate", hour))
    == [false, true, true, false]
}

test "the largest of overlapping releases applies" {
  releases: List<Release> = [
    Release { from: 5, to: 7, liters_per_hour: 900 },
    Release { from: 4, to: 6, liters_per_hour: 100 },
  ]
  rotation = Rotation { releases, turns: [] }
  expect [3, 4, 5, 6, 7].map(hour => rotation.release_at(hour)) == [0, 100, 900, 900, 0]
}

test "a branch is named once in each hour of its diversions" (drawn: List<(u8, u8, u8)>) {
  farms = usual_village().farms
  diversions = drawn.first_items(200).map(((farm, start, hours)) => {
    from = Int(start) % 168
    Diversion { toward: farms[farm % 6].name, from, to: min(from + 1 + hours, 168) }
  })

  rotation = Rotation { releases: [], turns: [], diversions }
  expect rotation.diverted_to_by_hour(farms)
    == List.filled_by(168, hour => rotation.diverted_to_in(farms, hour))
}

test "if the customary turns are kept, every farm has one and no water runs off" (
  farms: DrawnFarms,
) {
  village = drawn_village(farms)
  rotation = customary(village)
  expect village.farms.all(farm => rotation.turns.any(turn => turn.farm == farm.name))

  var canal = Canal(Layout(village))
  for elapsed in 0..2 * hours_per_week {
    hour = elapsed % hours_per_week
    openings: List<Percent> =
      village.farms.map(farm => if rotation.is_turn_of(farm.name, hour) { 100 } else { 0 })
    _ = canal.flow(rotation.release_at(hour), openings)
  }

  expect canal.spilled == 0
}
