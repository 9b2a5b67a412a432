// These tests run the real server on a simulated network, disk and clock.
import json
import tasks
import server/access_test { Customer }
import server/request_search
import server/scenarios {
  BodyType, Reply, TestClient, anonymous, as_user, checkpoint, count_writes_containing, day, kill,
  power_loss, set_disk_fault, start, stored_rows, wait,
}

pub fn with_server(scene: fn()) { scenarios.run(main, scene) }

// A few small games pass this server's limit on one change, as 80 of the largest pass the real one.
// Don't restart it, since a scene only gives new providers to a function named `main`.
pub fn with_small_changes(scene: fn()) { scenarios.run(serve_small_changes, scene) }

fn serve_small_changes() -> u8 {
  serve(saved_state.Options { max_change_bytes: 2_500 }) catch _ { return 1 }
  0
}

fn sign_up(name: Str) -> TestClient {
  as_user(name).with_login(anonymous().post("/join", "name={name}&password={name}+password", :form))
}

fn acceptance(code: Str) -> Text { json.object().put("code", code).finish() }

// A game with its facilitator, and players on the first few farms.
data Table { game: Text, facilitator: TestClient, farmers: List<TestClient> }

const usual_setup: Str = `{"name":"Dryford"}`

fn new_table(facilitator_name: Str, farmer_names: [Str], setup: Str = usual_setup) -> Table {
  seat_table(sign_up(facilitator_name), farmer_names.map(name => sign_up(name)), setup)
}

fn seat_table(facilitator: TestClient, farmers: [TestClient], setup: Str = usual_setup) -> Table {
  game = "/games/{facilitator.post("/games", setup).text_at("id")}"
  table = Table { game, facilitator, farmers }
  for farmer in table.farmers {
    expect farmer.post("/seats", acceptance(table.next_code())).status() == 201
  }

  table
}

fn Table.next_code(self) -> Text {
  @facilitator.get("{@game}/invitations").text_at("invitations.0.code")
}

fn Table.week(self, number: Int) -> Text { "{@game}/weeks/{number}" }

fn Table.close_meeting(self, week: Int) -> Reply { @facilitator.post("{@week(week)}/close", "") }

fn Table.run(self, week: Int, until: Int = 168) -> Reply {
  @facilitator.post("{@week(week)}/run", json.object().put("until", until).finish())
}

const all_to_the_mill: Str = """
  \{"releases":[\{"from":0,"to":10,"liters_per_hour":20000}],"turns":[\{"farm":"Mill","from":8,"to":18}]}
  """

fn plan_of(slots: [(Str, Int)], liters_per_hour: Int = 12_500) -> Text {
  order = slots.map(((farm, hours)) => json.object().put("farm", farm).put("hours", hours).finish())
  "\{\"liters_per_hour\":{liters_per_hour},\"order\":[{order.join(",")}]}"
}

fn Table.correct(self, person: TestClient, number: Int, rotation: Str, week: Int = 1) -> Reply {
  person.put("{@week(week)}/proposals/{number}", rotation)
}

const always_open: Str = `{"open":[{"from":0,"to":168}]}`

// Each is good at some point in a week, for somebody. Each is also sent with the others' bodies.
const weekly_requests: [(Str, Str, Str)] = [
  ("PUT", "crop", `{"crop":"onions"}`),
  ("PUT", "weeks/1/ballot", `{"gauges":["Mill"]}`),
  ("PUT", "weeks/1/ballot", `{"proposal":1,"version":2}`),
  ("PUT", "weeks/1/gate", always_open),
  ("POST", "weeks/1/clearing", `{"reach":"Mill"}`),
  ("POST", "weeks/1/proposals", all_to_the_mill),
  ("POST", "weeks/1/run", `{"until":9}`),
]

test "no request in a game is logged, whoever sends it and however it ends" with scenarios {
  is_watering = each(false, true)
  with_server(() => {
    table = new_table("fay", ["ann"])
    ann = table.farmers[0]
    repeater = ann.with_header("idempotency-key", "k")
    senders = [repeater, ann, table.facilitator, sign_up("bo"), anonymous()]
    wait(1m)  // The server has its own lines to write as it starts.

    since = checkpoint()
    if is_watering { expect table.close_meeting(1).status() == 200 }
    for sender in senders {
      for (method, path, _) in weekly_requests {
        for (_, _, body) in weekly_requests {
          expect sender.call(method, "{table.game}/{path}", body).status() < 500
        }
      }
    }

    wait(1m)  // Some lines are saved up and written later.
    expect since.log_lines().is_empty() and since.output() == ""
  })
}

test "a move that can't be saved is logged as an error, with no member or game" with scenarios {
  with_server(() => {
    table = new_table("fay", [])
    joined = anonymous().post("/join", "name=ann&password=ann+password", :form)
    ann = as_user("ann").with_login(joined)
    expect ann.post("/seats", acceptance(table.next_code())).status() == 201

    since = checkpoint()
    set_disk_fault(:full)
    expect ann.put("{table.game}/crop", `{"crop":"onions"}`).status() == 507
    wait(1m)
    expect since.was_logged("the disk is full") and since.was_logged("507")
    for id in [joined.text_at("id"), table.game.trim_prefix("/games/")] {
      expect not since.was_logged(id)
    }
  })
}

// A customer is one village.
fn set_up_customer(name: Str) -> Customer {
  setup = `{"name":"NAME","weeks":3,"reservoir_liters":3000000,"fund":150,"farms":[`
    + `{"name":"a","hours":1,"seepage":5},{"name":"b","below":"a"},{"name":"NAME","below":"b"},`
    + `{"name":"c","below":"a"}]}`
  table = new_table(name, ["{name}a"], setup.replace("NAME", name))
  (farmer, spare) = (table.farmers[0], sign_up("{name}b"))
  rotation = `{"releases":[{"from":0,"to":9,"liters_per_hour":900}],`
    + `"turns":[{"farm":"b","from":4,"to":9}],"diversions":[{"toward":"b","from":1,"to":6}]}`
  expect farmer.post("{table.week(1)}/proposals", rotation).status() == 201
  expect table.correct(farmer, 1, rotation.replace("900", "800")).status() == 200
  expect farmer.post("{table.game}/forecast", rotation).status() == 200
  expect farmer.post("{table.game}/draft", plan_of([("b", 9)])).status() == 200
  ballot = `{"proposal":1,"version":2,"gauges":["NAME"]}`.replace("NAME", name)
  expect farmer.put("{table.week(1)}/ballot", ballot).status() == 204
  expect farmer.put("{table.game}/crop", `{"crop":"millet"}`).status() == 204
  expect table.close_meeting(1).status() == 200
  expect farmer.put("{table.week(1)}/gate", `{"open":[{"from":0,"to":9,"percent":50}]}`).status()
    == 204
  expect farmer.post("{table.week(1)}/clearing", `{"reach":"b"}`).status() == 204
  expect table.run(1, 12).status() == 200
  expect farmer.get(table.week(1)).status() == 200
  expect spare.post("/seats", acceptance(table.next_code())).status() == 201
  Customer {
    people: [table.facilitator, farmer],
    leavers: [(spare, spare.new_request("DELETE", "{table.game}/seat", ""))],
  }
}

test "each route keeps villages apart" with scenarios {
  set_time_limit(5m)
  access_test.run(with_server, set_up_customer, [:shared_input("POST /seats", "code")])
}

// This sends thousands of generated requests, and fails if one breaks a rule in state.stet, causes
// a panic or gets a 500.
test "no sequence of requests breaks a rule" (seed: request_search.Seed) with scenarios {
  request_search.run(with_server, seed, set_up_customer)
}
