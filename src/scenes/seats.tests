// Creating, listing and deleting games, and taking and leaving their seats.
import tasks
import server/scenarios { Reply, anonymous, wait }
import ../main { with_server }
import ./helpers {
  create_game, new_table, refusal, restart, season_of, sign_up, take_seat, three_farms, usual_setup,
}

with scenarios

test "a game is created once for each idempotency key, even across a crash" {
  with_server(() => {
    fay = sign_up("fay").with_header("idempotency-key", "k")
    created = fay.post("/games", usual_setup)
    expect created.status() == 201 and created.int_at("farms.size") == 6

    restart()
    expect fay.post("/games", usual_setup).text_at("id") == created.text_at("id")
  })
}

test "a village that makes no sense is refused" {
  with_server(() => {
    fay = sign_up("fay")
    loop_in_canal = `{"name":"x","farms":[{"name":"a","below":"b"},{"name":"b","below":"a"}]}`
    expect refusal(fay.post("/games", loop_in_canal)) == "400 unknown_neighbor"
    expect fay.post("/games", `{"name":"x","weeks":17}`).status() == 400
    expect anonymous().post("/games", `{"name":"x"}`).status() == 401
  })
}

fn games_listed(page: Reply) -> List<Text> {
  List.filled_by(page.int_at("games.size"), at => "/games/{page.text_at("games.{at}.id")}")
}

test "a member runs at most 50 games, and her list has 50 on a page" {
  with_server(() => {
    ann = sign_up("ann")
    own = List.filled_by(50, _ => create_game(ann).game)
    whole = ann.get("/games")
    expect games_listed(whole).sorted() == own.sorted() and whole.json_at("next") == "null"
    expect ann.post("/games", usual_setup).status() == 409

    var fays = new_table([])
    fays.seat(ann, "Headgate")
    first = ann.get("/games")
    second = ann.get("/games?from={first.text_at("next").percent_encode()}")
    expect games_listed(first).size == 50 and second.json_at("next") == "null"
    expect (games_listed(first) + games_listed(second)).sorted() == (own + [fays.game]).sorted()

    expect ann.delete(own[0]).status() == 204
    expect ann.post("/games", usual_setup).status() == 201
  })
}

test "only the facilitator deletes a game, and its invitations go with it" {
  with_server(() => {
    table = new_table(["Headgate"])
    (headgate, code) = (table.farmers["Headgate"], table.invitation("Fork"))
    expect refusal(headgate.delete(table.game)) == "403 facilitator_only"
    expect table.facilitator.delete(table.game).status() == 204
    expect refusal(headgate.get(table.game)) == "404 not_found"
    expect refusal(take_seat(sign_up("bo"), code)) == "404 not_found"
  })
}

test "an invitation seats one player on its farm" {
  with_server(() => {
    table = new_table(["Headgate"])
    (headgate, bo, cy) = (table.farmers["Headgate"], sign_up("bo"), sign_up("cy"))
    expect headgate.get("/games").text_at("games.0.your_farm") == "Headgate"
    expect refusal(headgate.get("{table.game}/invitations")) == "403 facilitator_only"
    expect refusal(bo.get(table.game)) == "404 not_found"
    expect bo.get("/games").int_at("games.size") == 0

    code = table.invitation("Fork")
    for person in [headgate, table.facilitator] {
      expect refusal(take_seat(person, code)) == "409 already_in_game"
    }

    statuses = simulate(only: [], () => tasks.map([bo, cy], it => take_seat(it, code).status()))
    expect statuses.sorted() == [201, 404]
  })
}

test "a seat that's taken after the harvest shows that farm's water, as a gauge would have" {
  with_server(() => {
    var table = new_table(three_farms, season_of(weeks: 1))
    expect table.close_meeting(1).status() == 200
    turn_and_theft = `{"open":[{"from":2,"to":30},{"from":40,"to":45,"percent":30}]}`
    expect table.set_gate(table.farmers["Headgate"], turn_and_theft).status() == 204
    expect table.run(1).json_at("findings") == "[]"

    table.seat(sign_up("latecomer"), "Fork")
    farm = table.farm_of(table.farmers["Fork"])
    expect List.filled_by(7, at => farm.int_at("received_by_hour.{42 + at}"))
      == [11_181, 7_774, 7_774, 7_774, 7_774, 7_774, 11_181]
    expect farm.int_at("harvest.earnings") == 680
  })
}

test "a farm that its player has left can't be taken over" {
  with_server(() => {
    table = new_table(["Headgate", "Fork"])
    (headgate, fork) = (table.farmers["Headgate"], table.farmers["Fork"])
    expect table.leave(headgate).status() == 204
    expect refusal(headgate.get(table.game)) == "404 not_found"
    expect fork.delete("/me").status() == 204
    wait(1h)
    expect not table.facilitator.get(table.game).contains(`"has_player":true`)
    expect table.facilitator.get("{table.game}/invitations").int_at("invitations.size") == 4
  })
}
