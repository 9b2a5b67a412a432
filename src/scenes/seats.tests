// Creating, listing and deleting games, and taking and leaving their seats.
import tasks
import server/scenarios { anonymous, wait }
import ../main { with_server }
import ./helpers { new_table, refusal, restart, sign_up, take_seat, usual_setup }

with scenarios

test "a game is created once for each idempotency key, even across a crash" {
  with_server(() => {
    fay = sign_up("fay").with_header("idempotency-key", "k")
    created = fay.post("/games", usual_setup)
    expect created.status() == 201 and created.int_at("farms.size") == 6

    restart()
    expect fay.post("/games", usual_setup).text_at("id") == created.text_at("id")
  })
}

test "a village that makes no sense is refused" {
  with_server(() => {
    fay = sign_up("fay")
    loop_in_canal = `{"name":"x","farms":[{"name":"a","below":"b"},{"name":"b","below":"a"}]}`
    expect refusal(fay.post("/games", loop_in_canal)) == "400 unknown_neighbor"
    expect fay.post("/games", `{"name":"x","weeks":17}`).status() == 400
    expect anonymous().post("/games", `{"name":"x"}`).status() == 401
  })
}

test "only the facilitator deletes a game, and its invitations go with it" {
  with_server(() => {
    table = new_table(["Headgate"])
    (headgate, code) = (table.farmers["Headgate"], table.invitation("Fork"))
    expect refusal(headgate.delete(table.game)) == "403 facilitator_only"
    expect table.facilitator.delete(table.game).status() == 204
    expect refusal(headgate.get(table.game)) == "404 not_found"
    expect refusal(take_seat(sign_up("bo"), code)) == "404 not_found"
  })
}

test "an invitation seats one player on its farm" {
  with_server(() => {
    table = new_table(["Headgate"])
    (headgate, bo, cy) = (table.farmers["Headgate"], sign_up("bo"), sign_up("cy"))
    expect headgate.get("/games").text_at("games.0.your_farm") == "Headgate"
    expect refusal(headgate.get("{table.game}/invitations")) == "403 facilitator_only"
    expect refusal(bo.get(table.game)) == "404 not_found"
    expect bo.get("/games").int_at("games.size") == 0

    code = table.invitation("Fork")
    for person in [headgate, table.facilitator] {
      expect refusal(take_seat(person, code)) == "409 already_in_game"
    }

    statuses = simulate(only: [], () => tasks.map([bo, cy], it => take_seat(it, code).status()))
    expect statuses.sorted() == [201, 404]
  })
}

test "a farm that its player has left can't be taken over" {
  with_server(() => {
    table = new_table(["Headgate", "Fork"])
    (headgate, fork) = (table.farmers["Headgate"], table.farmers["Fork"])
    expect table.leave(headgate).status() == 204
    expect refusal(headgate.get(table.game)) == "404 not_found"
    expect fork.delete("/me").status() == 204
    wait(1h)
    expect not table.facilitator.get(table.game).contains(`"has_player":true`)
    expect table.facilitator.get("{table.game}/invitations").int_at("invitations.size") == 4
  })
}
