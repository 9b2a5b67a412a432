import ./helpers { usual_village }
import ./village { Farm, Setup }

fn usual_canal() -> Canal { Canal(Layout(usual_village())) }

// Two farms in a row, each an hour below the last.
fn short_canal() -> Canal {
  farms: List<Farm> = [Farm { name: "a", hours: 1 }, Farm { name: "b", below: "a", hours: 1 }]
  Canal(Layout(Setup { name: "Short", farms }.village()))
}

test "one release is followed to the end of the canal" {
  var canal = short_canal()

  // With its first silt, a reach holds 10,800 liters, and loses 1.7% and 60 liters an hour.
  expect canal.flow(11_000, [50, 0]).all(gate => gate.arrived == 0)
  expect canal.spilled == 200 and canal.lost == 244 and canal.liters_in_transit() == 10_556

  expect canal.flow(0, [50, 0])[0] == AtGate { arrived: 10_556, taken: 5_278 }
  expect canal.flow(0, [50, 0])[1] == AtGate { arrived: 5_128, taken: 0 }
  expect (canal.delivered, canal.lost, canal.spilled) == (5_278, 394, 5_328)
  expect canal.liters_in_transit() == 0
}

test "water first reaches each gate after exactly its travel time" {
  var canal = usual_canal()
  for hour in 0..20 {
    gates = canal.flow(20_000, [0; 6])
    expect gates.map(gate => gate.arrived > 0) == [2, 5, 8, 13, 9, 15].map(travel => hour >= travel)
  }
}

test "an open gate dries up the farms below it, and not those on another branch" {
  var canal = usual_canal(), gates = List<AtGate>()
  for _ in 0..20 { gates = canal.flow(20_000, [0, 0, 100, 100, 0, 100]) }

  expect gates[2].taken > 0 and gates[3].arrived == 0 and gates[5].taken > 0
}

test "silt builds up each week until it's cleared" {
  var canal = short_canal()
  for weeks in 1..12 {
    canal.settle_silt()
    expect canal.channels.all(channel => channel.silt == uncleared_silt(weeks))
  }

  canal.clear_silt(1)
  expect canal.channels.map(channel => channel.silt) == [100, 0]
}

test "the water adds up whatever the gates do" (hours: List<(Flow, [Percent; 6])>) {
  var canal = usual_canal(), released = 0, taken = 0
  for (release, openings) in hours {
    released += release
    taken += canal.flow(release, openings).sum(gate => gate.taken)
    expect released == taken + canal.lost + canal.spilled + canal.liters_in_transit()
  }
}
