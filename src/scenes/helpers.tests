// What the scenes in this folder share. A scene runs the real server on a simulated network, disk
// and clock, and calls it as its members would.
import json
import server/scenarios { Reply, TestClient, anonymous, as_user, kill, power_loss, start }

pub fn restart() {
  kill()
  start([])
}

// Unlike `restart`, this loses whatever wasn't synced.
pub fn cut_power() {
  power_loss()
  start([])
}

// A member's password is her name, and then " password".
pub fn join(name: Str) -> Reply {
  anonymous().post("/join", "name={name}&password={name}+password", :form)
}

pub fn sign_up(name: Str) -> TestClient { as_user(name).with_login(join(name)) }

// A refusal's status and code, such as "409 wrong_week".
pub fn refusal(reply: Reply) -> Text { "{reply.status()} {reply.text_at("error")}" }

// A game and the people at it. `game` is its path, and `farmers` has the player at each farm.
pub data Table { game: Text, facilitator: TestClient, farmers: Map<Text, TestClient> = Map() }

// Headgate, then Fork. Below that, one branch has Mill and Sandy End, and the other has Acacia and
// Last Ditch.
pub const usual_setup: Str = `{"name":"Dryford"}`

pub fn season_of(weeks: Int) -> Text {
  json.object().put("name", "Dryford").put("weeks", weeks).finish()
}

pub const head_to_tail: [Str] = ["Headgate", "Mill", "Last Ditch"]

// Fay's game, with a new member at each of these farms.
pub fn new_table(farms: [Str], setup: Str = usual_setup) -> Table {
  var table = create_game(sign_up("fay"), setup)
  for at, farm in farms { table.seat(sign_up("farmer{at}"), farm) }

  table
}

// For a scene that brings its own people.
pub fn create_game(facilitator: TestClient, setup: Str = usual_setup) -> Table {
  Table { game: "/games/{facilitator.post("/games", setup).text_at("id")}", facilitator }
}

pub fn Table.seat(edit self, member: TestClient, farm: Str) {
  expect take_seat(member, @invitation(farm)).status() == 201
  @farmers[farm] = member
}

pub fn Table.invitation(self, farm: Str) -> Text {
  unused = @facilitator.get("{@game}/invitations")
  for at in 0..unused.int_at("invitations.size") {
    if unused.text_at("invitations.{at}.farm") == farm {
      return unused.text_at("invitations.{at}.code")
    }
  }

  panic("the farm has been taken")
}

pub fn take_seat(member: TestClient, code: Str) -> Reply {
  member.post("/seats", json.object().put("code", code).finish())
}

pub fn Table.leave(self, farmer: TestClient) -> Reply { farmer.delete("{@game}/seat") }

pub fn Table.week(self, number: Int) -> Text { "{@game}/weeks/{number}" }

// The facilitator's two moves.
pub fn Table.close_meeting(self, week: Int) -> Reply {
  @facilitator.post("{@week(week)}/close", "")
}

pub fn Table.run(self, week: Int, until: Int = 168) -> Reply {
  @facilitator.post("{@week(week)}/run", json.object().put("until", until).finish())
}

// What a farmer sees and does in private.
pub fn Table.farm_of(self, farmer: TestClient) -> Reply { farmer.get("{@game}/farm") }

pub fn Table.plant(self, farmer: TestClient, crop: Str) -> Reply {
  farmer.put("{@game}/crop", json.object().put("crop", crop).finish())
}

pub fn Table.vote(self, farmer: TestClient, ballot: Str, week: Int = 1) -> Reply {
  farmer.put("{@week(week)}/ballot", ballot)
}

pub fn Table.set_gate(self, farmer: TestClient, plan: Str, week: Int = 1) -> Reply {
  farmer.put("{@week(week)}/gate", plan)
}

pub const always_open: Str = `{"open":[{"from":0,"to":168}]}`

pub fn Table.clear_silt(self, farmer: TestClient, reach: Str, week: Int = 1) -> Reply {
  farmer.post("{@week(week)}/clearing", json.object().put("reach", reach).finish())
}
