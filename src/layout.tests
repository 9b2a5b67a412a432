import ./helpers { usual_village }
import ./village { Setup }

fn usual_reaches() -> List<Reach> { Layout(usual_village()).reaches }

test "travel time adds up along each branch" {
  expect usual_reaches().map(reach => reach.travel_hours()) == [2, 5, 8, 13, 9, 15]
}

test "a fork shares water by the farms on each branch" {
  farms: List<Farm> = [
    Farm { name: "a" },
    Farm { name: "b" },
    Farm { name: "c" },
    Farm { name: "b2", below: "b" },
  ]
  layout = Layout(Setup { name: "Three ways", farms }.village())
  expect layout.share_of(0, 4_000, []) == 1_000
  expect layout.share_of(1, 3_000, []) == 2_000
  expect layout.share_of(2, 1_000, []) == 1_000
  expect layout.share_of(3, 777, []) == 777
}

test "a diverted fork shares water among just its named branches, and leaves other forks alone" {
  farms: List<Farm> = [
    Farm { name: "a" },
    Farm { name: "b" },
    Farm { name: "c" },
    Farm { name: "c1", below: "c" },
    Farm { name: "c2", below: "c" },
  ]
  layout = Layout(Setup { name: "Two forks", farms }.village())
  expect layout.share_of(0, 4_003, [0, 2, 4]) == 1_000
  expect layout.share_of(1, 3_003, [0, 2, 4]) == 0
  expect layout.share_of(2, 3_003, [0, 2, 4]) == 3_003
  expect layout.share_of(0, 5_000, [4]) == 1_000 and layout.share_of(3, 800, [2]) == 400
}

test "silt narrows a reach and makes it leak more" {
  reach = usual_reaches()[0]
  expect reach.holds(50_000, 0) == 36_000 and reach.holds(50_000, 100) == 18_000
  expect reach.holds(10_000, 100) == 10_000
  expect reach.after_an_hour(10_000, 0) == 9_820 and reach.after_an_hour(10_000, 100) == 9_570
  expect reach.after_an_hour(50, 0) == 0
}
