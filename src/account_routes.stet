// Signing up, logging in and leaving.
import json
import server/account
import server/http { Anyone, NoLimit, Request, Response, SignedIn }
import server/members
import server/verbs { Verbs }
import ./state { database, State }

pub fn add_routes(edit router: http.Router<Text>) {
  router.write("POST /logout", log_out)

  // These hash a password, so they get a longer time limit.
  router.with(members.slow, group => {
    group.write("POST /join", join)
    group.write("POST /login", log_in)
    group.write("DELETE /me", leave)
  })

  database.background(edit router, operator => {
    members.clean_up_removed(operator, database, State.remove_from_a_game)
  })
}

// server/members limits these two itself.
fn join(_: Anyone<NoLimit>, request: Request) -> Response {
  members.sign_up_by_name(request, database)
}

fn log_in(_: Anyone<NoLimit>, request: Request) -> Response {
  members.log_in_by_name(request, database)
}

fn log_out(caller: SignedIn<Text>, request: Request) -> Response {
  members.log_out(request, caller, database)
}

// For ten minutes after logging in, a member may leave out her password. The library checks none
// during its grace period, so one that's sent gets no grace.
fn leave(caller: SignedIn<Text>, request: Request, body: http.Body) -> Response {
  password = account.password_if_sent(request)
  is_sent = password is not none or has_json_password(body.bytes)
  password_grace = if is_sent { 0s } else { 600s }
  members.delete_account(request, caller, password, database, password_grace)
}

// `password_if_sent` overlooks one that isn't a string, such as a number without its quotes.
fn has_json_password(body: [u8]) -> Bool {
  doc = json.parse(body) catch _ { return false }
  doc.at("password").has_value()
}
