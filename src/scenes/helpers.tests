// What the scenes in this folder share. A scene runs the real server on a simulated network, disk
// and clock, and calls it as its members would.
import json
import server/scenarios { Reply, TestClient, anonymous, as_user, kill, power_loss, start }

pub fn restart() {
  kill()
  start([])
}

// Unlike `restart`, this loses whatever wasn't synced.
pub fn cut_power() {
  power_loss()
  start([])
}

// A member's password is her name, and then " password".
pub fn join(name: Str) -> Reply {
  anonymous().post("/join", "name={name}&password={name}+password", :form)
}

pub fn sign_up(name: Str) -> TestClient { as_user(name).with_login(join(name)) }

// A refusal's status and code, such as "409 wrong_week".
pub fn refusal(reply: Reply) -> Text { "{reply.status()} {reply.text_at("error")}" }

// A game and the people at it. `game` is its path, and `farmers` has the player at each farm.
pub data Table { game: Text, facilitator: TestClient, farmers: Map<Text, TestClient> = Map() }

// Headgate, then Fork. Below that, one branch has Mill and Sandy End, and the other has Acacia and
// Last Ditch.
pub const usual_setup: Str = `{"name":"Dryford"}`

pub fn season_of(weeks: Int) -> Text {
  json.object().put("name", "Dryford").put("weeks", weeks).finish()
}

pub const three_farms: [Str] = ["Headgate", "Mill", "Last Ditch"]

// Fay's game, with a new member at each of these farms.
pub fn new_table(farms: [Str], setup: Str = usual_setup) -> Table {
  var table = create_game(sign_up("fay"), setup)
  for at, farm in farms { table.seat(sign_up("farmer{at}"), farm) }

  table
}

// For a scene that brings its own people.
pub fn create_game(facilitator: TestClient, setup: Str = usual_setup) -> Table {
  Table { game: "/games/{facilitator.post("/games", setup).text_at("id")}", facilitator }
}

pub fn Table.seat(edit self, member: TestClient, farm: Str) {
  expect take_seat(member, @invitation(farm)).status() == 201
  @farmers[farm] = member
}

pub fn Table.invitation(self, farm: Str) -> Text {
  unused = @facilitator.get("{@game}/invitations")
  for at in 0..unused.int_at("invitations.size") {
    if unused.text_at("invitations.{at}.farm") == farm {
      return unused.text_at("invitations.{at}.code")
    }
  }

  panic("the farm has been taken")
}

pub fn take_seat(member: TestClient, code: Str) -> Reply {
  member.post("/seats", json.object().put("code", code).finish())
}

pub fn Table.leave(self, farmer: TestClient) -> Reply { farmer.delete("{@game}/seat") }

pub fn Table.week(self, number: Int) -> Text { "{@game}/weeks/{number}" }

// The facilitator's two moves.
pub fn Table.close_meeting(self, week: Int) -> Reply {
  @facilitator.post("{@week(week)}/close", "")
}

pub fn Table.run(self, week: Int, until: Int = 168) -> Reply {
  @facilitator.post("{@week(week)}/run", json.object().put("until", until).finish())
}

// What anyone at the table may do with a rotation.
pub fn Table.propose(self, person: TestClient, rotation: Str, week: Int = 1) -> Reply {
  person.post("{@week(week)}/proposals", rotation)
}

pub fn Table.correct(self, person: TestClient, number: Int, rotation: Str, week: Int = 1) -> Reply {
  person.put("{@week(week)}/proposals/{number}", rotation)
}

pub fn Table.forecasts(self, person: TestClient) -> Reply { person.get("{@game}/forecast") }

pub fn Table.try_rotation(self, person: TestClient, rotation: Str) -> Reply {
  person.post("{@game}/forecast", rotation)
}

pub fn Table.draft(self, person: TestClient, plan: Str) -> Reply {
  person.post("{@game}/draft", plan)
}

// What a farmer sees and does in private.
pub fn Table.farm_of(self, farmer: TestClient) -> Reply { farmer.get("{@game}/farm") }

pub fn Table.plant(self, farmer: TestClient, crop: Str) -> Reply {
  farmer.put("{@game}/crop", json.object().put("crop", crop).finish())
}

pub fn Table.vote(self, farmer: TestClient, ballot: Str, week: Int = 1) -> Reply {
  farmer.put("{@week(week)}/ballot", ballot)
}

pub fn Table.set_gate(self, farmer: TestClient, plan: Str, week: Int = 1) -> Reply {
  farmer.put("{@week(week)}/gate", plan)
}

pub const always_open: Str = `{"open":[{"from":0,"to":168}]}`

pub fn Table.clear_silt(self, farmer: TestClient, reach: Str, week: Int = 1) -> Reply {
  farmer.post("{@week(week)}/clearing", json.object().put("reach", reach).finish())
}

// Closes the first meeting, which has to adopt its first proposal with this rotation.
pub fn Table.expect_adopts(self, rotation: Str, votes: Int) {
  closed = @close_meeting(1)
  expect closed.int_at("meeting.adopted") == 1 and closed.json_at("rotation") == rotation
  expect closed.int_at("meeting.proposal_votes.0.votes") == votes
}

// Rotations, and plans to draft them from.
pub const all_to_the_mill: Str = """
  \{"releases":[\{"from":0,"to":10,"liters_per_hour":20000}],"turns":[\{"farm":"Mill","from":8,"to":18}]}
  """

// A rotation with nothing but the same diversion, `copies` times.
pub fn diverting(toward: Str, from: Int = 0, to: Int = 1, copies: Size = 1) -> Text {
  diversion = json.object().put("toward", toward).put("from", from).put("to", to).finish()
  `{"releases":[],"turns":[],"diversions":[LIST]}`.replace(
    "LIST",
    List.filled(copies, diversion).join(","),
  )
}

pub fn plan_of(slots: [(Str, Int)], liters_per_hour: Int = 12_500) -> Text {
  order = slots.map(((farm, hours)) => json.object().put("farm", farm).put("hours", hours).finish())
  "\{\"liters_per_hour\":{liters_per_hour},\"order\":[{order.join(",")}]}"
}

pub const head_first: [Str] = ["Headgate", "Fork", "Mill", "Sandy End", "Acacia", "Last Ditch"]
pub const tail_first: [Str] = ["Last Ditch", "Headgate", "Fork", "Mill", "Sandy End", "Acacia"]

// The usual village's farms share the week equally, in this order.
pub fn equal_slots(order: [Str], liters_per_hour: Int = 12_500) -> Text {
  plan_of(order.map(name => (name, 28)), liters_per_hour)
}

// The rotation that's drafted from those slots.
pub fn Table.drafted_at(self, liters_per_hour: Int, order: [Str] = head_first) -> Text {
  @draft(@facilitator, equal_slots(order, liters_per_hour)).json_at("rotation")
}

// Mill's proposal 1 releases 1,250 liters an hour, where she meant 12,500. The facilitator's
// proposal 2 releases 12,000.
pub fn table_with_mistyped_proposal() -> Table {
  table = new_table(three_farms)
  for (author, flow) in [(table.farmers["Mill"], 1_250), (table.facilitator, 12_000)] {
    expect table.propose(author, table.drafted_at(flow)).status() == 201
  }

  table
}
