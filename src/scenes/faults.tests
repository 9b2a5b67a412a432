// What was accepted is kept, and nothing is done twice, through crashes, disk faults and races.
import tasks
import server/scenarios { Reply, TestClient }
import ../main { with_server }
import ./helpers { all_to_the_mill, always_open, cut_power, diverting, new_table, season_of }

with scenarios

// A call that got no answer, or the server's own error, may have been saved or not.
fn expect_kept(reply: Reply, is_kept: Bool) {
  if reply.end is :status(200..=299) { expect is_kept }
  if reply.end is :status(400..=499) { expect not is_kept }
}

test "whatever fails, hours that were acknowledged are kept, and none is run twice" {
  with_server(() => {
    table = new_table([])
    expect table.close_meeting(1).status() == 200
    replies = simulate(() => tasks.map_index(2, _ => table.run(1, 24)))
    hour = table.facilitator.get(table.game).int_at("hour")
    expect hour == 24 or (hour == 0 and not replies.any(reply => reply.end is :status(200)))

    expect table.run(1, 24).int_at("released_liters") == 24 * 12_500
    expect table.facilitator.get(table.game).int_at("reservoir_liters") == 16_800_000 - 24 * 12_500
  })
}

test "whatever fails, a ballot that was accepted is counted" {
  with_server(() => {
    table = new_table(["Headgate", "Fork"])
    farmers = table.farmers.values()

    // Each asks for a different gauge, so the counts show whose ballot was used.
    ballots = [`{"gauges":["Headgate"]}`, `{"gauges":["Fork"]}`]
    replies = simulate(() => tasks.map_index(2, i => table.vote(farmers[i], ballots[i])))

    cut_power()
    closed = table.close_meeting(1)
    for i, reply in replies {
      expect_kept(reply, closed.int_at("meeting.gauge_votes.{i}.votes") == 1)
    }
  })
}

test "whatever fails, a ballot that races the count is counted or refused" {
  with_server(() => {
    table = new_table(["Headgate"])
    (voted, closed) = simulate(
      () => tasks.all(
        () => table.vote(table.farmers["Headgate"], `{"gauges":["Mill"]}`),
        () => table.close_meeting(1),
      )
    )

    cut_power()
    expect_kept(closed, table.close_meeting(1).status() == 409)

    fund = table.facilitator.get(table.game).int_at("fund")
    votes = table.facilitator.get(table.week(1)).int_at("meeting.gauge_votes.2.votes")
    expect_kept(voted, votes == 1)
    expect fund == if votes == 1 { 70 } else { 120 }
  })
}

test "whatever fails, a correction that races the count takes no earlier vote" {
  with_server(() => {
    table = new_table(["Headgate", "Fork"])
    (headgate, fork) = (table.farmers["Headgate"], table.farmers["Fork"])
    expect table.propose(fork, diverting("Mill")).status() == 201
    for voter in [headgate, fork] { expect table.vote(voter, `{"proposal":1}`).status() == 204 }

    (corrected, closed) = simulate(
      () => tasks.all(
        () => table.correct(fork, 1, diverting("Acacia")),
        () => table.close_meeting(1),
      )
    )

    cut_power()
    expect_kept(closed, table.close_meeting(1).status() == 409)

    report = headgate.get(table.week(1))
    votes = report.int_at("meeting.proposal_votes.0.votes")
    expect_kept(corrected, votes == 0)
    expect votes is 0 | 2
    expect report.json_at("rotation.diversions")
      == if votes == 0 { "[]" } else { `[{"toward":"Mill","from":0,"to":1}]` }
  })
}

test "whatever fails, a gate's plan that was accepted sets the hours that follow" {
  with_server(() => {
    table = new_table(["Headgate"])
    headgate = table.farmers["Headgate"]
    expect table.close_meeting(1).status() == 200
    half_open = `{"open":[{"from":0,"to":168,"percent":50}]}`
    (planned, ran) =
      simulate(() => tasks.all(() => table.set_gate(headgate, half_open), () => table.run(1, 4)))

    cut_power()
    expect_kept(ran, table.facilitator.get(table.game).int_at("hour") == 4)
    expect table.run(1, 5).status() == 200

    // Water reaches her from hour 2, in her turn. The plan came before hours 2 and 3, or after
    // them, or was lost.
    received = table.farm_of(headgate).json_at("received_by_hour")
    is_kept = received is "[0,0,5979,5979,5979]" | "[0,0,11959,11959,5979]"
    expect is_kept or received == "[0,0,11959,11959,11959]"
    expect_kept(planned, is_kept)
  })
}

// Plays a short season with every kind of move, and returns all that was sent to anyone.
fn transcript(after_each_move: fn()) -> List<Text> {
  table = new_table(["Headgate", "Fork"], season_of(weeks: 2))
  (fay, headgate, fork) = (table.facilitator, table.farmers["Headgate"], table.farmers["Fork"])
  moves: List<(TestClient, Str, Str, Text)> = [
    (headgate, "PUT", "crop", `{"crop":"onions"}`),
    (fork, "POST", "weeks/1/proposals", all_to_the_mill),
    (headgate, "PUT", "weeks/1/ballot", `{"proposal":1,"gauges":["Mill"]}`),
    (fork, "PUT", "weeks/1/proposals/1", diverting("Mill")),
    (fork, "PUT", "weeks/1/proposals/1", all_to_the_mill),
    (fork, "PUT", "weeks/1/ballot", `{"proposal":1,"version":3,"gauges":["Mill"]}`),
    (fay, "POST", "weeks/1/close", ""),
    (fay, "POST", "weeks/1/run", `{"until":7}`),
    (fork, "PUT", "weeks/1/gate", always_open),
    (headgate, "POST", "weeks/1/clearing", `{"reach":"Fork"}`),
    (fay, "POST", "weeks/1/run", `{"until":168}`),
    (fork, "DELETE", "seat", ""),
    (headgate, "PUT", "weeks/2/ballot", `{"gauges":["Fork"]}`),
    (fay, "POST", "weeks/2/close", ""),
    (fay, "POST", "weeks/2/run", `{"until":168}`),
  ]

  var seen = List<Text>()
  for (person, method, path, body) in moves {
    reply = person.call(method, "{table.game}/{path}", body)
    expect reply.status() < 300
    after_each_move()
    seen.push(reply.body)
    for _, farmer in table.farmers { seen.push(table.farm_of(farmer).body) }
  }

  seen
}

test "a season goes the same way if the power fails after every move" {
  var calm = List<Text>()
  with_server(() => calm = transcript(() => {}))
  with_server(() => expect transcript(cut_power) == calm)
}
