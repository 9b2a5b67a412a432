// The library makes up these tests' requests, for every route, from those that one village sends.
import server/access_test { Customer }
import server/request_search
import server/scenarios
import ../main { with_server }
import ./helpers { create_game, plan_of, sign_up }

with scenarios

// A customer is one village.
fn set_up_customer(name: Str) -> Customer {
  setup = `{"name":"NAME","weeks":3,"reservoir_liters":3000000,"fund":150,"farms":[`
    + `{"name":"a","hours":1,"seepage":5},{"name":"b","below":"a"},{"name":"NAME","below":"b"},`
    + `{"name":"c","below":"a"}]}`
  (facilitator, farmer, spare) = (sign_up(name), sign_up("{name}a"), sign_up("{name}b"))
  var table = create_game(facilitator, setup.replace("NAME", name))
  table.seat(farmer, "a")
  rotation = `{"releases":[{"from":0,"to":9,"liters_per_hour":900}],`
    + `"turns":[{"farm":"b","from":4,"to":9}],"diversions":[{"toward":"b","from":1,"to":6}]}`
  expect table.propose(farmer, rotation).status() == 201
  expect table.correct(farmer, 1, rotation.replace("900", "800")).status() == 200
  expect table.try_rotation(farmer, rotation).status() == 200
  expect table.draft(farmer, plan_of([("b", 9)])).status() == 200
  ballot = `{"proposal":1,"version":2,"gauges":["NAME"]}`.replace("NAME", name)
  expect table.vote(farmer, ballot).status() == 204
  expect table.plant(farmer, "millet").status() == 204
  expect table.close_meeting(1).status() == 200
  expect table.set_gate(farmer, `{"open":[{"from":0,"to":9,"percent":50}]}`).status() == 204
  expect table.clear_silt(farmer, "b").status() == 204
  expect table.run(1, 12).status() == 200
  expect farmer.get(table.week(1)).status() == 200
  table.seat(spare, "b")
  Customer {
    people: [facilitator, farmer],
    leavers: [(spare, spare.new_request("DELETE", "{table.game}/seat", ""))],
  }
}

test "each route keeps villages apart" {
  set_time_limit(5m)
  access_test.run(with_server, set_up_customer, [:shared_input("POST /seats", "code")])
}

// This sends thousands of generated requests, and fails if one breaks a rule in state.stet, causes
// a panic or gets a 500.
test "no sequence of requests breaks a rule" (seed: request_search.Seed) {
  request_search.run(with_server, seed, set_up_customer)
}
