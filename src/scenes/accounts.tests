// Logging in and out, and deleting an account.
import json
import server/scenarios { BodyType, Reply, anonymous, as_user, day, wait }
import ../main { with_server, with_small_changes }
import ./helpers { create_game, cut_power, three_farms, new_table, refusal, restart, sign_up }

with scenarios

fn log_in(name: Str, password: Str) -> Reply {
  anonymous().post("/login", json.object().put("name", name).put("password", password).finish())
}

test "logging out ends just that session, even across a kill" {
  with_server(() => {
    _ = sign_up("ann")
    sessions = List.filled_by(2, _ => as_user("ann").with_login(log_in("ann", "ann password")))
    expect sessions[0].post("/logout", "").status() == 204
    expect sessions.map(it => it.get("/games").status()) == [401, 200]

    restart()
    expect sessions.map(it => it.get("/games").status()) == [401, 200]
    expect refusal(log_in("ann", "not her password")) == "401 bad_password"
  })
}

test "an old session needs the password to delete the account" {
  with_server(() => {
    ann = sign_up("ann")
    wait(day)
    expect ann.delete("/me").status() == 403
    expect ann.call("DELETE", "/me", `{"password":"ann password"}`).status() == 204
  })
}

test "a wrong password deletes nothing, even just after logging in" {
  with_server(() => {
    table = new_table(three_farms)
    (fay, mill) = (table.facilitator, table.farmers["Mill"])
    expect refusal(fay.call("DELETE", "/me", `{"password":"not her password"}`))
      == "403 bad_password"
    wait(1m)
    for person in [fay, mill] { expect person.get(table.game).status() == 200 }

    expect fay.call("DELETE", "/me", `{"password":"fay password"}`).status() == 204
    expect mill.delete("/me").status() == 204
  })
}

const no_password: [Str] = ["", "\{}", `{"password":null}`]
const right_password: [Str] = ["password=ann+password", `{"password":"ann password"}`]

const wrong_password: [Str] = [
  "password=bo+password",
  "password=",
  `{"password":"Ann password"}`,
  `{"password":""}`,
  `{"password":12345678}`,
  `{"password":false}`,
  `{"password":["ann password"]}`,
  `{"password":{}}`,
]

test "only the right password deletes an account, or none just after a login" {
  (body, age) = (each(no_password + right_password + wrong_password), each(0s, 599s, 601s))

  // `curl -d` calls its body a form, even if it's JSON.
  body_type: BodyType = if body.starts_with("\{") { each(BodyType.json, :form) } else { :form }
  with_server(() => {
    ann = sign_up("ann")
    wait(age)
    reply = ann.call("DELETE", "/me", body, body_type)
    if right_password.has(body) or (no_password.has(body) and age < 10m) {
      expect reply.status() == 204 and ann.get("/games").status() == 401
    } else {
      expect reply.status() == 403 and ann.get("/games").status() == 200
      expect no_password.has(body) or reply.text_at("error") == "bad_password"
    }
  })
}

test "a deleted account leaves more games than one change can save" {
  with_small_changes(() => {
    (fay, ann) = (sign_up("fay"), sign_up("ann"))
    var tables = List.filled_by(20, _ => create_game(fay))
    for edit table in tables { table.seat(ann, "Headgate") }

    expect ann.delete("/me").status() == 204
    wait(1m)
    for table in tables {
      expect fay.get(table.game).json_at("farms.0.has_player") == "false"
    }
  })
}

type Role = facilitator | farmer | outsider
type Roles = List<Role> where it.size <= 12

// Ann has each of these roles in one of Bo's games, and deletes her account.
fn expect_own_part_ends(roles: Roles, after_deleting: fn()) {
  (fay, ann, bo) = (sign_up("fay"), sign_up("ann"), sign_up("bo"))
  tables = roles.map(role => {
    var table = create_game(if role is :facilitator { ann } else { fay })
    table.seat(bo, "Headgate")
    if role is :farmer { table.seat(ann, "Fork") }
    table
  })

  expect ann.delete("/me").status() == 204
  after_deleting()
  wait(1m)
  for at, role in roles {
    seen = bo.get(tables[at].game)
    if role is :facilitator {
      expect seen.status() == 404
    } else {
      expect seen.text_at("your_farm") == "Headgate"
      expect seen.json_at("farms.1.has_player") == "false"
    }
  }
}

test "a deleted account ends its own part in any number of games" (roles: Roles) {
  with_small_changes(() => expect_own_part_ends(roles, () => {}))
}

test "a power cut doesn't leave a deleted account in its games" (roles: Roles) {
  with_server(() => expect_own_part_ends(roles, cut_power))
}
