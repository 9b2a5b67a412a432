// Proofs that a game keeps its secrets. **The server never calls this code.** Each proof plays the
// same step in two games that differ in their secrets, and compares what comes out. It's an
// ordinary function with `claim result`, because a `proof fn` can't edit a game.
import ./board { Board }
import ./canal { AtGate }
import ./draft { Draft, Plan }
import ./forecast { Forecast }
import ./game { Farmstead, Game, Move }
import ./meeting { Proposal }
import ./refusal { Refusal }
import ./room { Invitation, Room }
import ./rotation { Hour, Rotation }
import ./views { GameView, Summary, WeekReport }

// Add a case for each new route that reads a game, or that changes one and isn't the facilitator's.
// The meeting's forecasts are left out, since their type gives them nothing but the board.
pub type Ask =
  | game(id: Text)
  | summary(id: Text)
  | report(week: Int)
  | invitations
  | farm
  | play(Move)
  | propose(week: Int, rotation: Rotation)
  | correct(week: Int, number: Int, rotation: Rotation)
  | try_rotation(Rotation)
  | draft(Plan)
  | take_seat(code: Text)
  | leave_seat

type Answer =
  | game(GameView)
  | summary(Summary)
  | report(WeekReport)
  | invitations(List<Invitation>)
  | farm(Farmstead)
  | proposed(Proposal)
  | forecast(Forecast)
  | draft(Draft)
  | done
  | refused(Refusal)

fn answer(edit room: Room, member: Str, ask: Ask) -> Answer fails nothing {
  {
    match ask {
      :game(id) => return :game(views.game(id, room, member))
      :summary(id) => return :summary(views.summary(id, room, member))
      :report(week) => return :report(views.week_report(room.board(member), week))
      :invitations => return :invitations(room.invitations(member))
      :farm => return :farm(room.farmstead(member))
      :propose(week, rotation) => return :proposed(room.propose(member, week, rotation))
      :correct(week, number, rotation) =>
        return :proposed(room.correct(member, week, number, rotation))
      :try_rotation(rotation) => return :forecast(forecast.try_out(room.board(member), rotation))
      :draft(plan) => return :draft(draft.of(room.board(member), plan))
      :play(move) => room.play(member, move)
      :take_seat(code) => room.take_seat(member, code)
      :leave_seat => room.leave_seat(member)
    }
  } catch refusal {
    return :refused(refusal)
  }

  :done
}

// **Take two games that differ in any way in the canal and in other people's holdings.** A member
// gets the same answer, or the same refusal, in both.
pub fn no_answer_shows_a_secret(edit one: Room, edit other: Room, member: Str, ask: Ask) -> Bool
    fails nothing {
  proved require one.looks_the_same_to(member, other)
  claim result

  answer(edit one, member, ask) == answer(edit other, member, ask)
}

// **Running the water shows the meeting nothing but what its gauges read.** Take any two games with
// the same board, whatever their gates, silt and fields. A run is refused in the same way in both,
// or else leaves boards that can differ only if the gauges do, even at the week's end or the
// harvest.
pub fn run_shows_only_gauges(edit one: Game, edit other: Game, week: Int, until: Hour) -> Bool
    fails nothing {
  require one.board == other.board
  claim result

  if refusal_of(() => one.run(week, until)) != refusal_of(() => other.run(week, until)) {
    return false
  }

  one.board == other.board or one.board.weeks.last()?.gauges != other.board.weeks.last()?.gauges
}

fn refusal_of(attempt: fn() fails Refusal) -> Refusal? {
  attempt() catch refusal { return refusal }
  none
}

// **The board learns nothing but what its gauges read.** Take any two hours in which those read the
// same, whatever each farm took and whatever passed the other gates. They leave the same board.
pub fn sees_only_gauges(board: Board, gates: [AtGate], other_gates: [AtGate]) -> Bool {
  require board.phase is :watering
  require every farm in 0..max(gates.size, other_gates.size) {
    if board.has_gauge(farm) { gates.get(farm)?.arrived == other_gates.get(farm)?.arrived }
  }

  claim result

  var one = copy board, other = copy board
  one.record_hour(gates)
  other.record_hour(other_gates)

  one == other
}
