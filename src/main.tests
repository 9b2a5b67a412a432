// These tests run the real server on a simulated network, disk and clock.
import json
import tasks
import server/access_test { Customer }
import server/request_search
import server/scenarios {
  BodyType, Reply, TestClient, anonymous, as_user, checkpoint, count_writes_containing, day, kill,
  power_loss, set_disk_fault, start, stored_rows, wait,
}
import server/two_worlds

pub fn with_server(scene: fn()) { scenarios.run(main, scene) }

// A few small games pass this server's limit on one change, as 80 of the largest pass the real one.
// Don't restart it, since a scene only gives new providers to a function named `main`.
pub fn with_small_changes(scene: fn()) { scenarios.run(serve_small_changes, scene) }

fn serve_small_changes() -> u8 {
  serve(saved_state.Options { max_change_bytes: 2_500 }) catch _ { return 1 }
  0
}

fn sign_up(name: Str) -> TestClient {
  as_user(name).with_login(anonymous().post("/join", "name={name}&password={name}+password", :form))
}

fn acceptance(code: Str) -> Text { json.object().put("code", code).finish() }

// A game with its facilitator, and players on the first few farms.
data Table { game: Text, facilitator: TestClient, farmers: List<TestClient> }

const usual_setup: Str = `{"name":"Dryford"}`

fn new_table(facilitator_name: Str, farmer_names: [Str], setup: Str = usual_setup) -> Table {
  seat_table(sign_up(facilitator_name), farmer_names.map(name => sign_up(name)), setup)
}

fn seat_table(facilitator: TestClient, farmers: [TestClient], setup: Str = usual_setup) -> Table {
  game = "/games/{facilitator.post("/games", setup).text_at("id")}"
  table = Table { game, facilitator, farmers }
  for farmer in table.farmers {
    expect farmer.post("/seats", acceptance(table.next_code())).status() == 201
  }

  table
}

fn Table.next_code(self) -> Text {
  @facilitator.get("{@game}/invitations").text_at("invitations.0.code")
}

fn Table.week(self, number: Int) -> Text { "{@game}/weeks/{number}" }

fn Table.close_meeting(self, week: Int) -> Reply { @facilitator.post("{@week(week)}/close", "") }

fn Table.run(self, week: Int, until: Int = 168) -> Reply {
  @facilitator.post("{@week(week)}/run", json.object().put("until", until).finish())
}

const all_to_the_mill: Str = """
  \{"releases":[\{"from":0,"to":10,"liters_per_hour":20000}],"turns":[\{"farm":"Mill","from":8,"to":18}]}
  """

// A rotation with nothing but the same diversion, `copies` times.
fn diverting(toward: Str, from: Int = 0, to: Int = 1, copies: Size = 1) -> Text {
  diversion = json.object().put("toward", toward).put("from", from).put("to", to).finish()
  `{"releases":[],"turns":[],"diversions":[LIST]}`.replace(
    "LIST",
    List.filled(copies, diversion).join(","),
  )
}

fn plan_of(slots: [(Str, Int)], liters_per_hour: Int = 12_500) -> Text {
  order = slots.map(((farm, hours)) => json.object().put("farm", farm).put("hours", hours).finish())
  "\{\"liters_per_hour\":{liters_per_hour},\"order\":[{order.join(",")}]}"
}

fn Table.correct(self, person: TestClient, number: Int, rotation: Str, week: Int = 1) -> Reply {
  person.put("{@week(week)}/proposals/{number}", rotation)
}

fn Table.vote(self, farmer: TestClient, ballot: Str, week: Int = 1) -> Reply {
  farmer.put("{@week(week)}/ballot", ballot)
}

const always_open: Str = `{"open":[{"from":0,"to":168}]}`

// Without a request of the scene's to start from, `two_worlds` makes up more than a test can hold.
fn Table.try_plans(self, person: TestClient) {
  expect person.post("{@game}/forecast", all_to_the_mill).status() == 200
  expect person.post("{@game}/draft", plan_of([("Mill", 10)])).status() == 200
}

// `two_worlds` would try every value that it has seen in each of this path's three places, which is
// more than a test can hold. So the scenes send their own corrections.
const correction_route: Str = "PUT /games/:id/weeks/:week/proposals/:number"

fn Table.try_correcting(self, person: TestClient, week: Int = 1) {
  _ = person.post("{@week(week)}/proposals", all_to_the_mill)
  for number in 1..=3 { _ = @correct(person, number, diverting("Mill"), week) }
}

// The next tests run in two worlds, with the secret in only one. Then the outsiders try every
// route, and the test fails if they're sent anything different.
test "nobody can tell what Ann has planted or how she has voted" with scenarios {
  set_time_limit(5m)
  two_worlds.run(
    with_server,
    worlds => {
      table = new_table("fay", ["ann", "bo"])
      (ann, outsiders) = (table.farmers[0], [table.facilitator, table.farmers[1]])
      _ = worlds.secretly(
        owner: ann,
        outsiders: outsiders,
        () => ann.put("{table.game}/crop", `{"crop":"millet"}`),
      )
      _ = worlds.secretly(
        owner: ann,
        outsiders: outsiders,
        () => ann.put("{table.week(1)}/ballot", `{"gauges":["Mill"]}`),
      )
      table.try_plans(table.farmers[1])
      for person in outsiders { table.try_correcting(person) }
    },
    except: ["POST /games/:id/weeks/:week/close", correction_route],  // Closing shows the counts.
  )
}

test "a broken turn below the last gauge is hidden from the meeting" with scenarios {
  set_time_limit(5m)
  two_worlds.run(
    with_server,
    worlds => {
      table = new_table("fay", ["ann", "bo"])
      for farmer in table.farmers {
        expect farmer.put("{table.week(1)}/ballot", `{"gauges":["Fork"]}`).status() == 204
      }

      expect table.close_meeting(1).status() == 200
      (ann, bo) = (table.farmers[0], table.farmers[1])
      _ = worlds.secretly(
        owner: bo,
        outsiders: [table.facilitator, ann],
        () => bo.put("{table.week(1)}/gate", always_open),
      )
      expect table.run(1, 160).status() == 200
      table.try_plans(ann)
      for person in [table.facilitator, ann] { table.try_correcting(person) }
      worlds.also_get([table.week(1)])
    },
    except: [correction_route],
  )
}

// A season of two weeks whose first meeting has bought one gauge. Ann farms at Headgate, Bo at Fork
// and Cy at Mill.
fn watering_with_gauge(farm: Str) -> Table {
  table = new_table("fay", ["ann", "bo", "cy"], `{"name":"Dryford","weeks":2}`)
  for farmer in table.farmers {
    ballot = json.object().put("gauges", [farm]).finish()
    expect farmer.put("{table.week(1)}/ballot", ballot).status() == 204
  }

  expect table.close_meeting(1).int_at("meeting.gauges_bought.size") == 1
  table
}

// The facilitator and one farmer play out the season. At each stage they read what they can, and
// try every kind of move, so that both worlds' replies and refusals are compared.
fn Table.watch_until_harvest(self, farmer: TestClient) {
  @look_and_try(farmer, 1)
  expect @run(1).status() == 200
  expect farmer.get("{@game}/forecast").status() == 200
  @try_plans(farmer)
  @look_and_try(farmer, 2)
  expect @close_meeting(2).status() == 200
  @look_and_try(farmer, 2)
  expect @run(2).status() == 200
  @look_and_try(farmer, 2)
  expect farmer.get("{@game}/farm").int_at("harvest.kg") > 0
}

fn Table.look_and_try(self, farmer: TestClient, week: Int) {
  same_plan = "\{\"open\":{farmer.get("{@game}/farm").json_at("gate")}}"
  for person in [@facilitator, farmer] {
    for path in ["/games", @game, @week(1)] { _ = person.get(path) }

    _ = person.put("{@game}/crop", `{"crop":"millet"}`)
    @try_correcting(person, week)
    _ = @vote(person, `{"proposal":1,"version":9}`, week)
    _ = person.put("{@week(week)}/ballot", `{"gauges":["Acacia"]}`)
    _ = person.post("{@week(week)}/clearing", `{"reach":"Sandy End"}`)
    _ = person.put("{@week(week)}/gate", same_plan)
    _ = person.post("{@week(week)}/run", `{"until":0}`)
  }
}

// `watch_until_harvest` sends these at each stage. Trying each in two more worlds of its own, after
// the harvest, would only be refused again.
const watched_routes: [Str] = [
  "PUT /games/:id/crop",
  "POST /games/:id/weeks/:week/proposals",
  correction_route,
  "PUT /games/:id/weeks/:week/ballot",
  "POST /games/:id/weeks/:week/close",
  "PUT /games/:id/weeks/:week/gate",
  "POST /games/:id/weeks/:week/clearing",
  "POST /games/:id/weeks/:week/run",
]

fn season_in_two_worlds(scene: concurrent fn(edit two_worlds.Worlds)) {
  two_worlds.run(with_server, scene, except: watched_routes)
}

test "a crop and an ungauged theft stay hidden through the harvest" with scenarios {
  set_time_limit(5m)
  season_in_two_worlds(worlds => {
    table = watering_with_gauge("Fork")
    (ann, bo) = (table.farmers[0], table.farmers[1])
    for (path, body) in [("crop", `{"crop":"onions"}`), ("weeks/1/gate", always_open)] {
      _ = worlds.secretly(
        owner: bo,
        outsiders: [table.facilitator, ann],
        () => bo.put("{table.game}/{path}", body),
      )
    }

    table.watch_until_harvest(ann)
  })
}

test "nobody can tell which of two farms between the same gauges took the water" with scenarios {
  set_time_limit(5m)
  season_in_two_worlds(worlds => {
    table = watering_with_gauge("Mill")
    (ann, bo, cy) = (table.farmers[0], table.farmers[1], table.farmers[2])

    // Each keeps her turn, and takes the same ten hours of Cy's water as it passes her.
    gate = "{table.week(1)}/gate"
    _ = worlds.secretly_either(
      owner: ann,
      outsiders: [table.facilitator, cy],
      () => ann.put(gate, `{"open":[{"from":2,"to":30},{"from":70,"to":80}]}`),
      () => bo.put(gate, `{"open":[{"from":33,"to":61},{"from":73,"to":83}]}`),
    )
    table.watch_until_harvest(cy)

    report = cy.get(table.week(1))
    expect report.json_at("findings.0.farms") == `["Headgate","Fork"]`
    expect report.int_at("findings.0.short_hours.size") == 10
  })
}

test "nobody upstream can tell that silt was cleared below the last gauge" with scenarios {
  set_time_limit(5m)
  season_in_two_worlds(worlds => {
    table = watering_with_gauge("Fork")
    (ann, bo) = (table.farmers[0], table.farmers[1])
    _ = worlds.secretly(
      owner: bo,
      outsiders: [table.facilitator, ann],
      () => bo.post("{table.week(1)}/clearing", `{"reach":"Sandy End"}`),
    )

    // Water goes down that reach before Ann tries to clear it too.
    expect table.run(1, 160).status() == 200
    table.watch_until_harvest(ann)
  })
}

test "those who can see that a reach was cleared can't tell who did it" with scenarios {
  set_time_limit(5m)
  season_in_two_worlds(worlds => {
    table = watering_with_gauge("Mill")
    (ann, bo, cy) = (table.farmers[0], table.farmers[1], table.farmers[2])
    _ = worlds.secretly_either(
      owner: ann,
      outsiders: [table.facilitator, cy],
      () => ann.post("{table.week(1)}/clearing", `{"reach":"Mill"}`),
      () => bo.post("{table.week(1)}/clearing", `{"reach":"Mill"}`),
    )
    expect cy.get("{table.game}/farm").int_at("silt") == 0
    table.watch_until_harvest(cy)
  })
}

test "the count doesn't show who cast a ballot" with scenarios {
  set_time_limit(5m)
  season_in_two_worlds(worlds => {
    table = new_table("fay", ["ann", "bo", "cy"], `{"name":"Dryford","weeks":2}`)
    (ann, bo, cy) = (table.farmers[0], table.farmers[1], table.farmers[2])
    expect cy.post("{table.week(1)}/proposals", all_to_the_mill).status() == 201
    ballot = `{"proposal":1,"gauges":["Mill"]}`
    _ = worlds.secretly_either(
      owner: ann,
      outsiders: [table.facilitator, cy],
      () => ann.put("{table.week(1)}/ballot", ballot),
      () => bo.put("{table.week(1)}/ballot", ballot),
    )
    expect ann.get("{table.game}/farm").status() == 200
    expect table.close_meeting(1).int_at("meeting.proposal_votes.0.votes") == 1
    table.watch_until_harvest(cy)
  })
}

test "correcting a proposal doesn't show whether anyone has voted for it" with scenarios {
  set_time_limit(5m)
  season_in_two_worlds(worlds => {
    table = new_table("fay", ["ann", "bo"])
    (ann, bo) = (table.farmers[0], table.farmers[1])
    expect bo.post("{table.week(1)}/proposals", all_to_the_mill).status() == 201
    _ = worlds.secretly(
      owner: ann,
      outsiders: [table.facilitator, bo],
      () => ann.put("{table.week(1)}/ballot", `{"proposal":1}`),
    )
    expect table.correct(bo, 1, diverting("Mill")).status() == 200
    table.try_plans(bo)
  })
}

// Each is good at some point in a week, for somebody. Each is also sent with the others' bodies.
const weekly_requests: [(Str, Str, Str)] = [
  ("PUT", "crop", `{"crop":"onions"}`),
  ("PUT", "weeks/1/ballot", `{"gauges":["Mill"]}`),
  ("PUT", "weeks/1/ballot", `{"proposal":1,"version":2}`),
  ("PUT", "weeks/1/gate", always_open),
  ("POST", "weeks/1/clearing", `{"reach":"Mill"}`),
  ("POST", "weeks/1/proposals", all_to_the_mill),
  ("POST", "weeks/1/run", `{"until":9}`),
]

test "no request in a game is logged, whoever sends it and however it ends" with scenarios {
  is_watering = each(false, true)
  with_server(() => {
    table = new_table("fay", ["ann"])
    ann = table.farmers[0]
    repeater = ann.with_header("idempotency-key", "k")
    senders = [repeater, ann, table.facilitator, sign_up("bo"), anonymous()]
    wait(1m)  // The server has its own lines to write as it starts.

    since = checkpoint()
    if is_watering { expect table.close_meeting(1).status() == 200 }
    for sender in senders {
      for (method, path, _) in weekly_requests {
        for (_, _, body) in weekly_requests {
          expect sender.call(method, "{table.game}/{path}", body).status() < 500
        }
      }
    }

    wait(1m)  // Some lines are saved up and written later.
    expect since.log_lines().is_empty() and since.output() == ""
  })
}

test "a move that can't be saved is logged as an error, with no member or game" with scenarios {
  with_server(() => {
    table = new_table("fay", [])
    joined = anonymous().post("/join", "name=ann&password=ann+password", :form)
    ann = as_user("ann").with_login(joined)
    expect ann.post("/seats", acceptance(table.next_code())).status() == 201

    since = checkpoint()
    set_disk_fault(:full)
    expect ann.put("{table.game}/crop", `{"crop":"onions"}`).status() == 507
    wait(1m)
    expect since.was_logged("the disk is full") and since.was_logged("507")
    for id in [joined.text_at("id"), table.game.trim_prefix("/games/")] {
      expect not since.was_logged(id)
    }
  })
}

// A customer is one village.
fn set_up_customer(name: Str) -> Customer {
  setup = `{"name":"NAME","weeks":3,"reservoir_liters":3000000,"fund":150,"farms":[`
    + `{"name":"a","hours":1,"seepage":5},{"name":"b","below":"a"},{"name":"NAME","below":"b"},`
    + `{"name":"c","below":"a"}]}`
  table = new_table(name, ["{name}a"], setup.replace("NAME", name))
  (farmer, spare) = (table.farmers[0], sign_up("{name}b"))
  rotation = `{"releases":[{"from":0,"to":9,"liters_per_hour":900}],`
    + `"turns":[{"farm":"b","from":4,"to":9}],"diversions":[{"toward":"b","from":1,"to":6}]}`
  expect farmer.post("{table.week(1)}/proposals", rotation).status() == 201
  expect table.correct(farmer, 1, rotation.replace("900", "800")).status() == 200
  expect farmer.post("{table.game}/forecast", rotation).status() == 200
  expect farmer.post("{table.game}/draft", plan_of([("b", 9)])).status() == 200
  ballot = `{"proposal":1,"version":2,"gauges":["NAME"]}`.replace("NAME", name)
  expect farmer.put("{table.week(1)}/ballot", ballot).status() == 204
  expect farmer.put("{table.game}/crop", `{"crop":"millet"}`).status() == 204
  expect table.close_meeting(1).status() == 200
  expect farmer.put("{table.week(1)}/gate", `{"open":[{"from":0,"to":9,"percent":50}]}`).status()
    == 204
  expect farmer.post("{table.week(1)}/clearing", `{"reach":"b"}`).status() == 204
  expect table.run(1, 12).status() == 200
  expect farmer.get(table.week(1)).status() == 200
  expect spare.post("/seats", acceptance(table.next_code())).status() == 201
  Customer {
    people: [table.facilitator, farmer],
    leavers: [(spare, spare.new_request("DELETE", "{table.game}/seat", ""))],
  }
}

test "each route keeps villages apart" with scenarios {
  set_time_limit(5m)
  access_test.run(with_server, set_up_customer, [:shared_input("POST /seats", "code")])
}

// This sends thousands of generated requests, and fails if one breaks a rule in state.stet, causes
// a panic or gets a 500.
test "no sequence of requests breaks a rule" (seed: request_search.Seed) with scenarios {
  request_search.run(with_server, seed, set_up_customer)
}
