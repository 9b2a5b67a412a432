fn village_of(farms: [Farm]) -> Village { Setup { name: "Test", farms: copy farms }.village() }

test "a name is enough for a village" {
  village = Setup { name: "Dryford" }.village()
  expect village.farms.size == 6 and village.weeks == 8 and village.reservoir_liters == 16_800_000
}

test "a village has 2 to 24 farms" {
  count = each(0, 1, 2, 24, 25)
  farms = List.filled_by(count, i => Farm { name: "Farm {i}" })
  if count is 2 | 24 {
    expect village_of(farms).farms == farms
  } else {
    expect village_of(farms) fails BadSetup.farm_count
  }
}

test "two farms can't have names that read alike" {
  expect village_of([Farm { name: "Mill" }, Farm { name: "mill" }]) fails BadSetup.repeated_name
}

test "a farm lies below one that was listed before it" {
  farms = [Farm { name: "a", below: each("a", "b", "nowhere") }, Farm { name: "b" }]
  expect village_of(farms) fails BadSetup.unknown_neighbor
}
