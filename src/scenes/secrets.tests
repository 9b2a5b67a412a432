// Each of these scenes runs in two worlds, with a secret in only one. Then the outsiders try every
// route, and the test fails if they're sent anything different.
import json
import server/scenarios { TestClient }
import server/two_worlds
import ../main { with_server }
import ./helpers { Table, all_to_the_mill, always_open, diverting, new_table, plan_of, season_of }

with scenarios

// Without a request of the scene's to start from, `two_worlds` makes up more than a test can hold.
fn Table.try_plans(self, person: TestClient) {
  expect @try_rotation(person, all_to_the_mill).status() == 200
  expect @draft(person, plan_of([("Mill", 10)])).status() == 200
}

// `two_worlds` would try every value that it has seen in each of this path's three places, which is
// more than a test can hold. So the scenes send their own corrections.
const correction_route: Str = "PUT /games/:id/weeks/:week/proposals/:number"

fn Table.try_correcting(self, person: TestClient, week: Int = 1) {
  _ = @propose(person, all_to_the_mill, week)
  for number in 1..=3 { _ = @correct(person, number, diverting("Mill"), week) }
}

// Everyone votes for a gauge at this farm, and the first meeting closes.
fn Table.buy_gauge(self, farm: Str) {
  ballot = json.object().put("gauges", [farm]).finish()
  for _, farmer in @farmers { expect @vote(farmer, ballot).status() == 204 }

  expect @close_meeting(1).int_at("meeting.gauges_bought.size") == 1
}

test "nobody can tell what a farmer has planted or how she has voted" {
  set_time_limit(5m)
  two_worlds.run(
    with_server,
    worlds => {
      table = new_table(["Headgate", "Fork"])
      (headgate, fork) = (table.farmers["Headgate"], table.farmers["Fork"])
      outsiders = [table.facilitator, fork]
      _ = worlds.secretly(
        owner: headgate,
        outsiders: outsiders,
        () => table.plant(headgate, "millet"),
      )
      _ = worlds.secretly(
        owner: headgate,
        outsiders: outsiders,
        () => table.vote(headgate, `{"gauges":["Mill"]}`),
      )
      table.try_plans(fork)
      for person in outsiders { table.try_correcting(person) }
    },
    except: ["POST /games/:id/weeks/:week/close", correction_route],  // Closing shows the counts.
  )
}

test "a broken turn below the last gauge is hidden from the meeting" {
  set_time_limit(5m)
  two_worlds.run(
    with_server,
    worlds => {
      table = new_table(["Headgate", "Fork"])
      table.buy_gauge("Fork")
      (headgate, fork) = (table.farmers["Headgate"], table.farmers["Fork"])
      outsiders = [table.facilitator, headgate]
      _ = worlds.secretly(
        owner: fork,
        outsiders: outsiders,
        () => table.set_gate(fork, always_open),
      )
      expect table.run(1, 160).status() == 200
      table.try_plans(headgate)
      for person in outsiders { table.try_correcting(person) }
      worlds.also_get([table.week(1)])
    },
    except: [correction_route],
  )
}

fn two_week_table() -> Table { new_table(["Headgate", "Fork", "Mill"], season_of(weeks: 2)) }

// The facilitator and one farmer play out the season. At each stage they read what they can, and
// try every kind of move, so that both worlds' replies and refusals are compared.
fn Table.watch_until_harvest(self, farmer: TestClient) {
  @look_and_try(farmer, 1)
  expect @run(1).status() == 200
  expect @forecasts(farmer).status() == 200
  @try_plans(farmer)
  @look_and_try(farmer, 2)
  expect @close_meeting(2).status() == 200
  @look_and_try(farmer, 2)
  expect @run(2).status() == 200
  @look_and_try(farmer, 2)
  expect @farm_of(farmer).int_at("harvest.kg") > 0
}

fn Table.look_and_try(self, farmer: TestClient, week: Int) {
  same_plan = "\{\"open\":{@farm_of(farmer).json_at("gate")}}"
  for person in [@facilitator, farmer] {
    for path in ["/games", @game, @week(1)] { _ = person.get(path) }

    _ = @plant(person, "millet")
    @try_correcting(person, week)
    _ = @vote(person, `{"proposal":1,"version":9}`, week)
    _ = @vote(person, `{"gauges":["Acacia"]}`, week)
    _ = @clear_silt(person, "Sandy End", week)
    _ = @set_gate(person, same_plan, week)
    _ = person.post("{@week(week)}/run", `{"until":0}`)
  }
}

// `watch_until_harvest` sends these at each stage. Trying each in two more worlds of its own, after
// the harvest, would only be refused again.
const watched_routes: [Str] = [
  "PUT /games/:id/crop",
  "POST /games/:id/weeks/:week/proposals",
  correction_route,
  "PUT /games/:id/weeks/:week/ballot",
  "POST /games/:id/weeks/:week/close",
  "PUT /games/:id/weeks/:week/gate",
  "POST /games/:id/weeks/:week/clearing",
  "POST /games/:id/weeks/:week/run",
]

fn season_in_two_worlds(scene: concurrent fn(edit two_worlds.Worlds)) {
  two_worlds.run(with_server, scene, except: watched_routes)
}

test "a crop and an ungauged theft stay hidden through the harvest" {
  set_time_limit(5m)
  season_in_two_worlds(worlds => {
    table = two_week_table()
    table.buy_gauge("Fork")
    (headgate, fork) = (table.farmers["Headgate"], table.farmers["Fork"])
    outsiders = [table.facilitator, headgate]
    _ = worlds.secretly(owner: fork, outsiders: outsiders, () => table.plant(fork, "onions"))
    _ = worlds.secretly(owner: fork, outsiders: outsiders, () => table.set_gate(fork, always_open))
    table.watch_until_harvest(headgate)
  })
}

test "nobody can tell which of two farms between the same gauges took the water" {
  set_time_limit(5m)
  season_in_two_worlds(worlds => {
    table = two_week_table()
    table.buy_gauge("Mill")
    (headgate, fork, mill) =
      (table.farmers["Headgate"], table.farmers["Fork"], table.farmers["Mill"])

    // Each keeps her turn, and takes the same ten hours of Mill's water as it passes her.
    _ = worlds.secretly_either(
      owner: headgate,
      outsiders: [table.facilitator, mill],
      () => table.set_gate(headgate, `{"open":[{"from":2,"to":30},{"from":70,"to":80}]}`),
      () => table.set_gate(fork, `{"open":[{"from":33,"to":61},{"from":73,"to":83}]}`),
    )
    table.watch_until_harvest(mill)

    report = mill.get(table.week(1))
    expect report.json_at("findings.0.farms") == `["Headgate","Fork"]`
    expect report.int_at("findings.0.short_hours.size") == 10
  })
}

test "nobody upstream can tell that silt was cleared below the last gauge" {
  set_time_limit(5m)
  season_in_two_worlds(worlds => {
    table = two_week_table()
    table.buy_gauge("Fork")
    (headgate, fork) = (table.farmers["Headgate"], table.farmers["Fork"])
    _ = worlds.secretly(
      owner: fork,
      outsiders: [table.facilitator, headgate],
      () => table.clear_silt(fork, "Sandy End"),
    )

    // Water goes down that reach before Headgate tries to clear it too.
    expect table.run(1, 160).status() == 200
    table.watch_until_harvest(headgate)
  })
}

test "those who can see that a reach was cleared can't tell who did it" {
  set_time_limit(5m)
  season_in_two_worlds(worlds => {
    table = two_week_table()
    table.buy_gauge("Mill")
    (headgate, fork, mill) =
      (table.farmers["Headgate"], table.farmers["Fork"], table.farmers["Mill"])
    _ = worlds.secretly_either(
      owner: headgate,
      outsiders: [table.facilitator, mill],
      () => table.clear_silt(headgate, "Mill"),
      () => table.clear_silt(fork, "Mill"),
    )
    expect table.farm_of(mill).int_at("silt") == 0
    table.watch_until_harvest(mill)
  })
}

test "the count doesn't show who cast a ballot" {
  set_time_limit(5m)
  season_in_two_worlds(worlds => {
    table = two_week_table()
    (headgate, fork, mill) =
      (table.farmers["Headgate"], table.farmers["Fork"], table.farmers["Mill"])
    expect table.propose(mill, all_to_the_mill).status() == 201
    ballot = `{"proposal":1,"gauges":["Mill"]}`
    _ = worlds.secretly_either(
      owner: headgate,
      outsiders: [table.facilitator, mill],
      () => table.vote(headgate, ballot),
      () => table.vote(fork, ballot),
    )
    expect table.farm_of(headgate).status() == 200
    expect table.close_meeting(1).int_at("meeting.proposal_votes.0.votes") == 1
    table.watch_until_harvest(mill)
  })
}

test "correcting a proposal doesn't show whether anyone has voted for it" {
  set_time_limit(5m)
  season_in_two_worlds(worlds => {
    table = new_table(["Headgate", "Fork"])
    (headgate, fork) = (table.farmers["Headgate"], table.farmers["Fork"])
    expect table.propose(fork, all_to_the_mill).status() == 201
    _ = worlds.secretly(
      owner: headgate,
      outsiders: [table.facilitator, fork],
      () => table.vote(headgate, `{"proposal":1}`),
    )
    expect table.correct(fork, 1, diverting("Mill")).status() == 200
    table.try_plans(fork)
  })
}
