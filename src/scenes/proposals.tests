// Proposing a rotation and correcting it. voting.tests has what a correction does to the votes.
import server/scenarios { Reply, count_writes_containing, stored_rows }
import ../main { with_server }
import ./helpers {
  all_to_the_mill, cut_power, diverting, new_table, refusal, restart, sign_up,
  table_with_mistyped_proposal, three_farms,
}

with scenarios

test "diversions are proposed, adopted and kept with their rotation" {
  with_server(() => {
    table = new_table(["Headgate"])
    headgate = table.farmers["Headgate"]
    expect headgate.get(table.game).json_at("rotation.diversions") == "[]"
    expect table.propose(headgate, all_to_the_mill).json_at("rotation.diversions") == "[]"

    rotation = diverting("Acacia", 5, 9)
    expect table.propose(headgate, rotation).json_at("rotation") == rotation
    expect table.vote(headgate, `{"proposal":2}`).status() == 204
    expect table.close_meeting(1).json_at("rotation") == rotation
    expect table.run(1).status() == 200

    cut_power()
    expect table.close_meeting(2).json_at("rotation") == rotation
    expect headgate.get(table.game).json_at("rotation") == rotation
  })
}

test "a diversion has to name a branch, in a span of the week" {
  with_server(() => {
    table = new_table([])
    fay = table.facilitator
    (path, success) = each(("{table.week(1)}/proposals", 201), ("{table.game}/forecast", 200))
    for farm in ["Sandy End", "Fork", "Headgate"] {
      expect refusal(fay.post(path, diverting(farm))) == "400 not_a_branch"
    }

    expect refusal(fay.post(path, diverting("Nowhere"))) == "400 unknown_farm"
    for (from, to) in [(3, 3), (4, 3), (-1, 3), (0, 169)] {
      expect fay.post(path, diverting("Mill", from, to)).status() == 400
    }

    expect fay.post(path, diverting("Mill", copies: 201)).status() == 400
    expect fay.post(path, diverting("Mill", 0, 168, copies: 200)).status() == success
  })
}

fn released_and_delivered(forecasts: Reply, proposal: Int) -> (Int, Int) {
  at = "proposals.{proposal - 1}"
  (forecasts.int_at("{at}.released_liters"), forecasts.int_at("{at}.delivered_liters"))
}

test "a correction shows at once, outlasts a kill, and is adopted as corrected" {
  with_server(() => {
    table = table_with_mistyped_proposal()
    (headgate, mill) = (table.farmers["Headgate"], table.farmers["Mill"])
    meant = table.drafted_at(12_500)
    second = headgate.get(table.game).json_at("proposals.1")
    expect released_and_delivered(table.forecasts(headgate), 1) == (210_000, 99_729)

    corrected = table.correct(mill, 1, meant)
    expect corrected.status() == 200 and corrected.int_at("number") == 1
    expect corrected.text_at("author") == "Mill" and corrected.json_at("rotation") == meant
    expect headgate.get(table.game).json_at("proposals") == "[{corrected.body},{second}]"
    expect released_and_delivered(table.forecasts(headgate), 1) == (2_100_000, 1_720_694)
    expect released_and_delivered(table.forecasts(headgate), 2) == (2_016_000, 1_648_512)

    restart()
    expect headgate.get(table.game).json_at("proposals.0.rotation") == meant

    for voter in [mill, table.farmers["Last Ditch"]] {
      expect table.vote(voter, `{"proposal":1,"version":2}`).status() == 204
    }

    table.expect_adopts(meant, votes: 2)
    expect table.run(1).int_at("released_liters") == 2_100_000
  })
}

test "a correction isn't one of an author's two proposals" {
  with_server(() => {
    table = table_with_mistyped_proposal()
    mill = table.farmers["Mill"]
    for flow in [125, 125_000, 12_500] {
      expect table.correct(mill, 1, table.drafted_at(flow)).status() == 200
    }

    expect table.propose(mill, all_to_the_mill).int_at("number") == 3
    for number in [1, 3] {
      expect table.correct(mill, number, table.drafted_at(11_000)).status() == 200
    }

    expect refusal(table.propose(mill, all_to_the_mill)) == "409 too_many_proposals"
  })
}

test "only its author corrects a proposal, and only with a good rotation" {
  with_server(() => {
    table = table_with_mistyped_proposal()
    (fay, headgate, mill) = (table.facilitator, table.farmers["Headgate"], table.farmers["Mill"])
    (before, meant) = (headgate.get(table.game).body, table.drafted_at(12_500))
    for (person, number) in [(headgate, 1), (fay, 1), (mill, 2)] {
      expect refusal(table.correct(person, number, meant)) == "403 not_your_proposal"
    }

    outsider = sign_up("di")
    for number in [1, 2, 9] {
      expect refusal(table.correct(outsider, number, meant)) == "404 not_found"
    }

    for number in [9, 3, 0, -1] {
      expect refusal(table.correct(mill, number, meant)) == "400 unknown_proposal"
    }

    expect refusal(table.correct(mill, 1, diverting("Sandy End"))) == "400 not_a_branch"
    expect refusal(table.correct(mill, 1, all_to_the_mill.replace("Mill", "Nowhere")))
      == "400 unknown_farm"
    expect table.correct(mill, 1, diverting("Mill", copies: 201)).status() == 400
    expect table.correct(mill, 1, meant + " ".repeat(128 << 10)).status() == 413
    expect headgate.get(table.game).body == before

    // Once she has left, she's an outsider too, and her proposal stays as it is.
    expect table.leave(mill).status() == 204
    for number in [1, 2] {
      expect refusal(table.correct(mill, number, meant)) == "404 not_found"
    }

    expect table.correct(fay, 2, meant).status() == 200
    expect headgate.get(table.game).json_at("proposals.0.rotation") == table.drafted_at(1_250)
  })
}

test "a correction has to come while its meeting is open" {
  with_server(() => {
    table = table_with_mistyped_proposal()
    (mill, meant) = (table.farmers["Mill"], table.drafted_at(12_500))
    expect refusal(table.correct(mill, 1, meant, week: 2)) == "409 wrong_week"
    expect table.close_meeting(1).status() == 200
    expect refusal(table.correct(mill, 1, meant)) == "409 meeting_is_closed"
    expect table.run(1).status() == 200
    expect refusal(table.correct(mill, 1, meant, week: 2)) == "400 unknown_proposal"

    for week in 2..=8 {
      expect table.close_meeting(week).status() == 200 and table.run(week).status() == 200
    }

    expect refusal(table.correct(mill, 1, meant, week: 8)) == "409 season_is_over"
  })
}

test "a correction to the same rotation leaves the stored game just as it was" {
  with_server(() => {
    table = new_table(three_farms)
    (headgate, mill) = (table.farmers["Headgate"], table.farmers["Mill"])
    draft = table.drafted_at(12_500)
    proposed = table.propose(headgate, draft)
    expect table.vote(mill, `{"proposal":1}`).status() == 204

    [before] = stored_rows("rooms") else panic("there's one game")
    writes = count_writes_containing("Dryford")
    corrected = table.correct(headgate, 1, draft)
    expect corrected.status() == 200 and corrected.int_at("version") == 1
    expect corrected.body == proposed.body
    expect stored_rows("rooms") == [before]
    expect count_writes_containing("Dryford") == writes > 0

    expect refusal(table.correct(mill, 1, draft)) == "403 not_your_proposal"
    expect table.vote(table.farmers["Last Ditch"], `{"proposal":1}`).status() == 204
    table.expect_adopts(draft, votes: 2)
  })
}
