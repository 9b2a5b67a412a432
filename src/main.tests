// These tests run the real server on a simulated network, disk and clock.
import json
import tasks
import server/access_test { Customer }
import server/request_search
import server/scenarios { TestClient, anonymous, as_user, day, kill, start, wait }

fn with_server(scenario: fn()) { scenarios.run(main, scenario) }

fn sign_up(name: Str) -> TestClient {
  as_user(name).with_login(anonymous().post("/join", "name={name}&password={name}+password", :form))
}

fn acceptance(code: Str) -> Text { json.object().put("code", code).finish() }

// A game with its facilitator, and players on the first few farms.
data Table { game: Text, facilitator: TestClient, farmers: List<TestClient> }

fn new_table(
  facilitator_name: Str,
  farmer_names: [Str],
  setup: Str = `{"name":"Dryford"}`,
) -> Table {
  facilitator = sign_up(facilitator_name)
  game = "/games/{facilitator.post("/games", setup).text_at("id")}"
  table = Table { game, facilitator, farmers: farmer_names.map(name => sign_up(name)) }
  for farmer in table.farmers {
    expect farmer.post("/seats", acceptance(table.next_code())).status() == 201
  }

  table
}

fn Table.next_code(self) -> Text {
  @facilitator.get("{@game}/invitations").text_at("invitations.0.code")
}

test "a game is created once for each idempotency key, even across a crash" with scenarios {
  with_server(() => {
    fay = sign_up("fay").with_header("idempotency-key", "k")
    created = fay.post("/games", `{"name":"Dryford"}`)
    expect created.status() == 201 and created.int_at("farms.size") == 6

    kill()
    start([])
    expect fay.post("/games", `{"name":"Dryford"}`).text_at("id") == created.text_at("id")
  })
}

test "a village that makes no sense is refused" with scenarios {
  with_server(() => {
    fay = sign_up("fay")
    loop_in_canal = `{"name":"x","farms":[{"name":"a","below":"b"},{"name":"b","below":"a"}]}`
    expect fay.post("/games", loop_in_canal).text_at("error") == "unknown_neighbor"
    expect fay.post("/games", `{"name":"x","weeks":17}`).status() == 400
    expect anonymous().post("/games", `{"name":"x"}`).status() == 401
  })
}

test "an invitation seats one player on its farm" with scenarios {
  with_server(() => {
    table = new_table("fay", ["ann"])
    (ann, bo, cy) = (table.farmers[0], sign_up("bo"), sign_up("cy"))
    expect ann.get("/games").text_at("games.0.your_farm") == "Headgate"
    expect ann.get("{table.game}/invitations").status() == 403
    expect bo.get(table.game).status() == 404 and bo.get("/games").int_at("games.size") == 0

    body = acceptance(table.next_code())
    expect ann.post("/seats", body).text_at("error") == "already_in_game"
    expect table.facilitator.post("/seats", body).text_at("error") == "already_in_game"
    statuses = simulate(only: [], () => tasks.map([bo, cy], it => it.post("/seats", body).status()))
    expect statuses.sorted() == [201, 404]
  })
}

test "a farm that its player has left can't be taken over" with scenarios {
  with_server(() => {
    table = new_table("fay", ["ann", "bo"])
    expect table.farmers[0].delete("{table.game}/seat").status() == 204
    expect table.farmers[0].get(table.game).status() == 404
    expect table.farmers[1].delete("/me").status() == 204
    wait(1h)
    expect not table.facilitator.get(table.game).contains(`"has_player":true`)
    expect table.facilitator.get("{table.game}/invitations").int_at("invitations.size") == 4
  })
}

test "only the facilitator deletes a game, and its invitations go with it" with scenarios {
  with_server(() => {
    table = new_table("fay", ["ann"])
    code = table.next_code()
    expect table.farmers[0].delete(table.game).status() == 403
    expect table.facilitator.delete(table.game).status() == 204
    expect table.farmers[0].get(table.game).status() == 404
    expect sign_up("bo").post("/seats", acceptance(code)).status() == 404
  })
}

test "an old session needs the password to delete the account" with scenarios {
  with_server(() => {
    ann = sign_up("ann")
    wait(day)
    expect ann.delete("/me").status() == 403
    expect ann.call("DELETE", "/me", `{"password":"ann password"}`).status() == 204
  })
}

// A customer is one village.
fn set_up_customer(name: Str) -> Customer {
  setup = `{"name":"NAME","weeks":3,"reservoir_liters":3000000,"fund":150,"farms":[`
    + `{"name":"a","hours":1,"seepage":5},{"name":"b","below":"a"},{"name":"c","below":"b"}]}`
  table = new_table(name, ["{name}a", "{name}b"], setup.replace("NAME", name))
  (farmer, spare) = (table.farmers[0], table.farmers[1])
  Customer {
    people: [table.facilitator, farmer],
    leavers: [(spare, spare.new_request("DELETE", "{table.game}/seat", ""))],
  }
}

test "each route keeps villages apart" with scenarios {
  set_time_limit(5m)
  access_test.run(with_server, set_up_customer, [:shared_input("POST /seats", "code")])
}

// This sends thousands of generated requests, and fails if one breaks a rule in state.stet, causes
// a panic or gets a 500.
test "no sequence of requests breaks a rule" (seed: request_search.Seed) with scenarios {
  request_search.run(with_server, seed, set_up_customer)
}
