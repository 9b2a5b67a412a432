import ./helpers { usual_village }
import ./holding { Opening }
import ./rotation { Release }

const headgate = 0
const sandy_end = 3

fn Game.finish_season(edit self) {
  for week in @board.week_number()..=@board.village.weeks {
    if @board.phase is :meeting { @close_meeting(week, []) }
    @run(week, 168)
  }
}

fn watering() -> Game {
  var game = Game(usual_village())
  game.close_meeting(1, [])
  game
}

fn Game.earnings(self) -> List<Int> {
  List.filled_by(6, farm => (@farmstead(farm).harvest else panic("no harvest")).earnings)
}

test "under the customary turns, the tail earns far less than the head" {
  var game = watering()
  expect game.farmstead(headgate).harvest is none
  game.finish_season()
  expect game.earnings() == [680, 630, 532, 351, 507, 329]
}

test "running a week in pieces is the same as running it at once" {
  var whole = watering(), pieces = watering()
  whole.run(1, 168)
  for until in [0, 1, 50, 50, 167, 168] { pieces.run(1, until) }

  expect pieces == whole
  expect pieces.run(1, 168) fails Refusal.wrong_week
}

test "a gate that's changed in midweek only affects the hours to come" {
  var game = watering()
  game.run(1, 10)
  game.play(headgate, :set_gate(1, [Opening { from: 0, to: 12, percent: 50 }]))
  expect game.run(1, 9) fails Refusal.hour_is_past
  game.run(1, 13)
  expect game.farmstead(headgate).received_by_hour[9..] == [11_959, 5_979, 5_979, 0]
}

test "a gate that's left open starves the tail, and goes back to its turns next week" {
  var game = watering()
  game.play(headgate, :set_gate(1, [Opening { from: 0, to: 168 }]))
  game.run(1, 168)
  expect game.farmstead(sandy_end).received_liters == 0
  game.close_meeting(2, [])
  expect game.farmstead(headgate).gate == [Opening { from: 2, to: 30 }]
}

test "a crop can be changed until the first hour has run" {
  var game = watering()
  game.play(sandy_end, :plant(:millet))
  game.run(1, 1)
  expect game.play(sandy_end, :plant(:onions)) fails Refusal.crop_is_sown
  expect game.farmstead(sandy_end).crop == :millet
}

test "clearing silt costs one farmer a day's wage, and helps everyone below" {
  var idle = watering(), helped = watering()
  helped.play(sandy_end, :clear_silt(1, "Fork"))
  expect helped.play(sandy_end, :clear_silt(1, "Mill")) fails Refusal.has_worked
  idle.finish_season()
  helped.finish_season()
  expect helped.farmstead(sandy_end).harvest?.lost_wages == 20
  expect helped.earnings()[headgate] == idle.earnings()[headgate]
  expect [1, 2, 4, 5].all(farm => helped.earnings()[farm] > idle.earnings()[farm])
}

test "only a voter's latest ballot counts, and only at that meeting" {
  var game = Game(usual_village())
  game.play(0, :vote(1, Ballot { gauges: ["Fork"] }))
  game.play(0, :vote(1, Ballot { gauges: ["Mill"] }))
  game.play(1, :vote(1, Ballot { gauges: ["Fork"] }))  // She has left before the count.
  game.close_meeting(1, [0])
  expect game.board.weeks[0].minutes.gauges_bought == ["Mill"]
  expect game.board.weeks[0].minutes.gauge_votes.sum(it => it.votes) == 1
  expect game.farmstead(0).ballot is none
}

fn releasing(liters_per_hour: Flow) -> Rotation {
  Rotation { releases: [Release { from: 0, to: 168, liters_per_hour }], turns: [] }
}

// Headgate is the only voter. She has voted for a gauge, and for Mill's proposal to release 1,250.
fn after_one_vote() -> Game {
  var game = Game(usual_village())
  _ = game.propose(1, "Mill", releasing(1_250))
  game.play(headgate, :vote(1, Ballot { proposal: 1, gauges: ["Fork"] }))
  game
}

test "a correction leaves a ballot as it was cast, and doesn't inherit its vote" {
  var game = after_one_vote()
  for _ in 0..each(1, 2) { _ = game.correct(1, "Mill", 1, releasing(12_500)) }

  expect game.farmstead(headgate).ballot == Ballot { proposal: 1, gauges: ["Fork"] }
  expect game.farmstead(headgate).outdated_vote == some(some(releasing(1_250)))

  game.close_meeting(1, [headgate])
  minutes = game.board.weeks[0].minutes
  expect minutes.adopted is none and minutes.proposal_votes[0].votes == 0
  expect minutes.gauges_bought == ["Fork"]
  expect game.farmstead(headgate).outdated_vote is none
}

test "a vote stands if the proposal ends up saying what was voted for" {
  var game = after_one_vote()
  for flow in [each(1_250, 12_500), 1_250] { _ = game.correct(1, "Mill", 1, releasing(flow)) }

  expect game.farmstead(headgate).outdated_vote is none
  game.close_meeting(1, [headgate])
  expect game.board.rotation == releasing(1_250)
}

type MeetingStep =
  | read_up(farm: u8)
  | vote(farm: u8, proposal: u8)
  | correct(proposal: u8, flow: u8)

// There are three voters, two proposals and three rotations, so that they often coincide. A voter
// goes by her own copy of the proposals, which may be old.
test "a proposal's votes are from those who read it as it now stands, and voted for that" (
  steps: List<MeetingStep>,
) {
  var game = Game(usual_village())
  for _ in 0..2 { _ = game.propose(1, none, releasing(0)) }

  var copies = List.filled(3, game.board.proposals), is_stale = [[false; 2]; 3]
  var flows = [0, 0], votes = Map<Int, (Int, Rotation)>()  // Each farm's proposal, as she read it.
  for step in steps {
    match step {
      :read_up(farm) => {
        copies[Int(farm) % 3] = game.board.proposals
        is_stale[Int(farm) % 3] = [false; 2]
      }
      :vote(farm, proposal) => {
        (voter, at) = (Int(farm) % 3, Int(proposal) % 2)
        ballot = Ballot { proposal: at + 1, version: copies[voter][at].version }
        if is_stale[voter][at] {
          expect game.play(voter, :vote(1, ballot)) fails Refusal.proposal_has_changed
        } else {
          game.play(voter, :vote(1, ballot))
          votes[voter] = (at, copies[voter][at].rotation)
        }
      }
      :correct(proposal, flow) => {
        at = Int(proposal) % 2
        if flows[at] != Int(flow) % 3 {
          for edit marks in is_stale { marks[at] = true }
        }

        flows[at] = Int(flow) % 3
        _ = game.correct(1, none, at + 1, releasing(flows[at]))
      }
    }
  }

  customary = copy game.board.rotation
  game.close_meeting(1, [0, 1, 2])
  counts = [0, 1].map(at => votes.count((_, vote) => vote == (at, releasing(flows[at]))))
  expect game.board.weeks[0].minutes.proposal_votes.map(it => it.votes) == counts
  expect game.board.rotation
    == if counts.find_where(it => it >= 2) is some(at) { releasing(flows[at]) } else { customary }
}
