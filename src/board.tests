import ./helpers { dry_week, mill_first, usual_village }
import ./rotation { Turn }
import ./village { Setup }

const stray = Rotation { releases: [], turns: [Turn { farm: "Nowhere", from: 0, to: 1 }] }

fn Board.run_week(edit self) {
  for _ in 0..hours_per_week { @record_hour([AtGate { arrived: 0, taken: 0 }; 6]) }
}

test "meetings and watering take turns until the harvest" {
  var board = Board(Setup { name: "Short", weeks: 2 }.village())
  for week in 1..=2 {
    expect (board.week_number(), board.phase, board.hour()) == (week, :meeting, 0)
    expect board.check_time(week, :watering) fails Refusal.meeting_is_open
    expect board.close_meeting(week + 1, [], 0) fails Refusal.wrong_week
    board.close_meeting(week, [], 0)
    expect board.close_meeting(week, [], 0) fails Refusal.meeting_is_closed
    board.run_week()
  }

  expect (board.week_number(), board.phase, board.hour()) == (2, :harvested, 168)
  expect board.reservoir == 0
  expect board.propose(2, none, dry_week) fails Refusal.season_is_over
}

test "what a meeting decides lasts through later weeks" {
  var board = Board(usual_village())
  _ = board.propose(1, "Mill", dry_week)
  board.close_meeting(1, [Ballot { proposal: 1, gauges: ["Mill"] }], 1)
  board.run_week()
  expect board.proposals.is_empty()
  expect board.check_ballot(2, Ballot { gauges: ["Mill"] }) fails Refusal.has_gauge

  board.close_meeting(2, [], 1)
  expect board.rotation == dry_week and board.fund == 70
  expect board.weeks[1].gauges.map(gauge => gauge.farm) == [2]
}

test "each author has two proposals a meeting" {
  var board = Board(usual_village())
  expect board.propose(1, none, dry_week).number == 1
    and board.propose(1, none, dry_week).number == 2
  expect board.propose(1, none, dry_week) fails Refusal.too_many_proposals
  expect board.propose(1, "Mill", dry_week).number == 3
}

test "a correction replaces one proposal's rotation, and isn't a proposal itself" {
  var board = Board(usual_village())
  for author in ["Mill", "Fork"] { _ = board.propose(1, author, dry_week) }

  expect board.correct(1, "Mill", 1, mill_first) == dry_week
  expect board.proposals == [
    Proposal { number: 1, version: 2, author: "Mill", rotation: mill_first },
    Proposal { number: 2, author: "Fork", rotation: dry_week },
  ]
  expect board.propose(1, "Mill", dry_week).number == 3
}

test "a version rises with each change of rotation, even back to an earlier one" {
  var board = Board(usual_village())
  expect board.propose(1, "Mill", dry_week).version == 1
  for (rotation, version) in [(dry_week, 1), (mill_first, 2), (mill_first, 2), (dry_week, 3)] {
    _ = board.correct(1, "Mill", 1, rotation)
    expect board.proposal(1).version == version
  }
}

test "a correction is refused for its time, number, author or rotation, in that order" {
  var board = Board(Setup { name: "Short", weeks: 1 }.village())
  _ = board.propose(1, "Mill", dry_week)
  before = copy board
  expect board.correct(2, none, 9, stray) fails Refusal.wrong_week
  expect board.correct(1, none, each(-1, 0, 2), stray) fails Refusal.unknown_proposal
  expect board.correct(1, none, 1, stray) fails Refusal.not_your_proposal
  expect board.correct(1, "Fork", 1, mill_first) fails Refusal.not_your_proposal
  expect board.correct(1, "Mill", 1, stray) fails Refusal.unknown_farm
  expect board == before

  board.close_meeting(1, [], 0)
  expect board.correct(1, "Mill", 1, mill_first) fails Refusal.meeting_is_closed
  board.run_week()
  expect board.correct(1, "Mill", 1, mill_first) fails Refusal.season_is_over
}

test "proposals and ballots name only what exists" {
  var board = Board(usual_village())
  expect board.propose(1, none, stray) fails Refusal.unknown_farm
  expect board.check_ballot(1, Ballot { proposal: 1 }) fails Refusal.unknown_proposal
  expect board.check_ballot(1, Ballot { gauges: ["Nowhere"] }) fails Refusal.unknown_farm
}

test "a ballot's version is checked last, and only if it names a proposal" {
  var board = Board(usual_village())
  board.close_meeting(1, [Ballot { gauges: ["Mill"] }], 1)
  board.run_week()
  _ = board.propose(2, none, dry_week)
  _ = board.correct(2, none, 1, mill_first)
  board.check_ballot(2, Ballot { proposal: 1, version: 2 })

  version = each(none, some(1), some(3), some(0), some(Int.min_value()))
  stale = Ballot { proposal: 1, version }
  expect board.check_ballot(1, stale) fails Refusal.wrong_week
  expect board.check_ballot(2, Ballot { ..stale, proposal: 2 }) fails Refusal.unknown_proposal
  expect board.check_ballot(2, Ballot { ..stale, gauges: ["Nowhere"] }) fails Refusal.unknown_farm
  expect board.check_ballot(2, Ballot { ..stale, gauges: ["Mill"] }) fails Refusal.has_gauge
  expect board.check_ballot(2, stale) fails Refusal.proposal_has_changed
  board.check_ballot(2, Ballot { ..stale, proposal: none })
}

test "the dam stops when the reservoir is empty" {
  var board = Board(Setup { name: "Puddle", reservoir_liters: 2_500 }.village())
  flood = rotation.Release { from: 0, to: 168, liters_per_hour: 1_000 }
  _ = board.propose(1, none, Rotation { releases: [flood], turns: [] })
  board.close_meeting(1, [Ballot { proposal: 1 }], 1)
  board.run_week()
  expect board.weeks[0].released[..4] == [1_000, 1_000, 500, 0] and board.reservoir == 0
}
