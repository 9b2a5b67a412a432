// Ballots and the count, and what a correction does to them.
import tasks
import server/scenarios
import ../main { with_server }
import ./helpers {
  all_to_the_mill, cut_power, diverting, new_table, refusal, restart, table_with_mistyped_proposal,
  tail_first, three_farms,
}

with scenarios

test "a meeting adopts a rotation and buys a gauge, and the week follows" {
  with_server(() => {
    table = new_table(["Headgate", "Fork", "Mill"])
    headgate = table.farmers["Headgate"]
    proposed = table.propose(table.farmers["Mill"], all_to_the_mill)
    expect proposed.status() == 201 and proposed.text_at("author") == "Mill"
    expect headgate.get(table.game).int_at("proposals.0.number") == 1

    // They all vote at once, and no ballot overwrites another.
    ballots = [
      ("Headgate", `{"gauges":["Fork"]}`),
      ("Fork", `{"proposal":1,"gauges":["Mill"]}`),
      ("Mill", `{"proposal":1,"gauges":["Mill"]}`),
    ]
    simulate(only: [], () => {
      _ = tasks.map(ballots, ((farm, ballot)) => table.vote(table.farmers[farm], ballot))
    })

    expect refusal(table.run(1)) == "409 meeting_is_open"
    closed = table.close_meeting(1)
    expect closed.int_at("meeting.adopted") == 1
    expect closed.int_at("meeting.gauge_votes.1.votes") == 1
    expect closed.json_at("meeting.gauges_bought") == `["Mill"]`
    expect refusal(table.vote(headgate, "\{}")) == "409 meeting_is_closed"

    expect table.run(1).status() == 200
    report = headgate.get(table.week(1))
    expect report.int_at("released_liters") == 200_000
    expect report.int_at("gauges.0.liters_by_hour.7") == 0
    expect report.int_at("gauges.0.liters_by_hour.8") > 0

    game = table.facilitator.get(table.game)
    expect game.int_at("week") == 2 and game.text_at("phase") == "meeting"
    expect game.int_at("fund") == 70 and game.int_at("reservoir_liters") == 16_600_000
    expect table.facilitator.get(table.week(each(0, 2))).status() == 404
  })
}

test "farmers vote, and the facilitator keeps the time" {
  with_server(() => {
    table = new_table(["Headgate"])
    headgate = table.farmers["Headgate"]
    expect refusal(table.vote(table.facilitator, "\{}")) == "403 farmers_only"
    expect refusal(headgate.post("{table.week(1)}/close", "")) == "403 facilitator_only"
    expect table.close_meeting(1).status() == 200
    expect refusal(headgate.post("{table.week(1)}/run", `{"until":5}`)) == "403 facilitator_only"
    expect table.run(1, 169).status() == 400
  })
}

test "a farmer who votes again without a gauge no longer votes for it" {
  with_server(() => {
    table = new_table(three_farms)
    expect table.propose(table.farmers["Headgate"], all_to_the_mill).status() == 201
    for _, farmer in table.farmers {
      expect table.vote(farmer, `{"proposal":1,"gauges":["Mill"]}`).status() == 204
    }

    for farm in ["Headgate", "Mill"] {
      expect table.vote(table.farmers[farm], `{"proposal":1}`).status() == 204
    }

    closed = table.close_meeting(1)
    expect closed.int_at("meeting.adopted") == 1
    expect closed.int_at("meeting.proposal_votes.0.votes") == 3
    expect closed.json_at("meeting.gauge_votes.2") == `{"farm":"Mill","votes":1}`
    expect closed.json_at("meeting.gauges_bought") == "[]"
  })
}

test "the ballot of a farmer who has just deleted her account buys no gauge" {
  with_server(() => {
    table = new_table(["Headgate"])
    headgate = table.farmers["Headgate"]
    expect table.vote(headgate, `{"gauges":["Mill"]}`).status() == 204
    closed = simulate(only: [], () => {
      expect headgate.delete("/me").status() == 204
      table.close_meeting(1)
    })

    expect closed.json_at("meeting.gauges_bought") == "[]"
  })
}

type Attendance = stays | leaves_seat | deletes_account

test "a meeting counts just the players who are still there when it closes" {
  attendance = [each(Attendance.all), each(Attendance.all), Attendance.stays]
  with_server(() => {
    table = new_table(["Headgate", "Fork", "Mill"])
    farmers = table.farmers.values()
    voters = [0, 2]  // Fork doesn't vote, which counts against the gauge for as long as she plays.
    for at in voters {
      expect table.vote(farmers[at], `{"gauges":["Mill"]}`).status() == 204
    }

    closed = simulate(only: [], () => {
      for at, farmer in farmers {
        match attendance[at] {
          :stays => {}
          :leaves_seat => expect table.leave(farmer).status() == 204
          :deletes_account => expect farmer.delete("/me").status() == 204
        }
      }

      table.close_meeting(1)
    })

    players = attendance.count(it => it is :stays)
    votes = voters.count(at => attendance[at] is :stays)
    expect closed.int_at("meeting.players") == players
    expect closed.int_at("meeting.gauge_votes.2.votes") == votes
    expect closed.int_at("meeting.gauges_bought.size") == if 2 * votes > players { 1 } else { 0 }
  })
}

test "votes from before a correction count only if they're cast again" {
  votes_again = each(false, true)
  with_server(() => {
    table = table_with_mistyped_proposal()
    (headgate, mill) = (table.farmers["Headgate"], table.farmers["Mill"])
    ballot = `{"proposal":1,"gauges":["Fork"]}`
    for voter in [headgate, table.farmers["Last Ditch"]] {
      expect table.vote(voter, ballot).status() == 204
    }

    as_cast = table.farm_of(headgate)
    expect not as_cast.contains("outdated_vote")
    expect table.correct(mill, 1, all_to_the_mill).status() == 200
    cut_power()
    expect table.farm_of(headgate).json_at("ballot") == ballot
    expect table.farm_of(headgate).json_at("outdated_vote") == table.drafted_at(1_250)

    expect table.vote(mill, `{"proposal":1,"version":2}`).status() == 204
    if votes_again {
      again = `{"proposal":1,"version":2,"gauges":["Fork"]}`
      expect table.vote(headgate, again).status() == 204
      expect table.farm_of(headgate).body == as_cast.body.replace(ballot, again)
    }

    closed = table.close_meeting(1)
    expect closed.int_at("meeting.proposal_votes.0.votes") == if votes_again { 2 } else { 1 }
    expect closed.int_at("rotation.releases.0.liters_per_hour")
      == if votes_again { 20_000 } else { 12_500 }
    expect closed.json_at("meeting.gauges_bought") == `["Fork"]`
  })
}

const all_to_headgate: Str = """
  \{"releases":[\{"from":0,"to":168,"liters_per_hour":1000000}],"turns":[\{"farm":"Headgate","from":0,"to":168}]}
  """

test "a ballot is refused if its proposal was swapped after it was read" {
  with_server(() => {
    table = new_table(three_farms)
    (headgate, mill) = (table.farmers["Headgate"], table.farmers["Mill"])
    last_ditch = table.farmers["Last Ditch"]
    proposed = table.propose(headgate, table.drafted_at(12_500))
    expect table.vote(mill, `{"gauges":["Fork"]}`).status() == 204
    corrected = table.correct(headgate, 1, all_to_headgate)

    for (voter, ballot) in [
      (mill, `{"proposal":1,"gauges":["Mill"]}`),
      (last_ditch, `{"proposal":1,"version":1}`),
      (last_ditch, `{"proposal":1,"version":3}`),
    ] {
      expect refusal(table.vote(voter, ballot)) == "409 proposal_has_changed"
    }

    expect refusal(table.vote(mill, `{"proposal":9,"version":2}`)) == "400 unknown_proposal"
    expect proposed.int_at("version") == 1 and corrected.int_at("version") == 2
    expect last_ditch.get(table.game).int_at("proposals.0.version") == 2

    closed = table.close_meeting(1)
    expect closed.int_at("meeting.proposal_votes.0.votes") == 0
    expect closed.json_at("meeting.gauge_votes.1") == `{"farm":"Fork","votes":1}`
    expect closed.json_at("meeting.gauge_votes.2") == `{"farm":"Mill","votes":0}`
  })
}

test "a version outlasts a kill, and can then be voted for" {
  with_server(() => {
    table = new_table(three_farms)
    (headgate, draft) = (table.farmers["Headgate"], table.drafted_at(12_500))
    expect table.propose(headgate, table.drafted_at(12_500, tail_first)).status() == 201
    expect table.correct(headgate, 1, draft).status() == 200

    restart()
    expect headgate.get(table.game).int_at("proposals.0.version") == 2
    for farm in ["Mill", "Last Ditch"] {
      expect table.vote(table.farmers[farm], `{"proposal":1,"version":2}`).status() == 204
    }

    table.expect_adopts(draft, votes: 2)
  })
}

test "a proposal that's put back has a new version, and its old votes" {
  with_server(() => {
    table = new_table(three_farms)
    (headgate, last_ditch) = (table.farmers["Headgate"], table.farmers["Last Ditch"])
    draft = table.drafted_at(12_500)
    expect table.propose(headgate, draft).status() == 201
    expect table.vote(table.farmers["Mill"], `{"proposal":1}`).status() == 204
    expect table.correct(headgate, 1, table.drafted_at(12_500, tail_first)).int_at("version") == 2
    expect table.correct(headgate, 1, draft).int_at("version") == 3

    expect refusal(table.vote(last_ditch, `{"proposal":1}`)) == "409 proposal_has_changed"
    expect table.vote(last_ditch, `{"proposal":1,"version":3}`).status() == 204
    table.expect_adopts(draft, votes: 2)
  })
}

test "a vote that races a correction is refused, or shown to be outdated" {
  with_server(() => {
    table = new_table(["Headgate"])
    (fay, headgate) = (table.facilitator, table.farmers["Headgate"])
    expect table.propose(fay, diverting("Mill")).status() == 201
    (voted, corrected) = simulate(only: [], () => {
      tasks.all(
        () => table.vote(headgate, `{"proposal":1}`),
        () => table.correct(fay, 1, diverting("Acacia")),
      )
    })

    expect corrected.status() == 200
    if table.farm_of(headgate).contains("outdated_vote") {
      expect voted.status() == 204
    } else {
      expect refusal(voted) == "409 proposal_has_changed"
    }

    expect table.close_meeting(1).json_at("rotation.diversions") == "[]"
  })
}
