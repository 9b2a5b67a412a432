// Proves that what a member is told about a game doesn't depend on anyone else's secrets. Nothing
// calls this code. The meeting's forecasts are left out, since their type gives them nothing but
// the board.
import ./draft { Draft, Plan }
import ./forecast { Forecast }
import ./game { Farmstead, Move }
import ./meeting { Proposal }
import ./refusal { Refusal }
import ./room { Invitation, Room }
import ./rotation { Rotation }
import ./views { GameView, Summary, WeekReport }

// Add a case for each new route that reads a game, or that changes one and isn't the facilitator's.
pub type Ask =
  | game(id: Text)
  | summary(id: Text)
  | report(week: Int)
  | invitations
  | farm
  | play(Move)
  | propose(week: Int, rotation: Rotation)
  | correct(week: Int, number: Int, rotation: Rotation)
  | try_rotation(Rotation)
  | draft(Plan)
  | take_seat(code: Text)
  | leave_seat

type Answer =
  | game(GameView)
  | summary(Summary)
  | report(WeekReport)
  | invitations(List<Invitation>)
  | farm(Farmstead)
  | proposed(Proposal)
  | forecast(Forecast)
  | draft(Draft)
  | done
  | refused(Refusal)

fn answer(edit room: Room, member: Str, ask: Ask) -> Answer fails nothing {
  {
    match ask {
      :game(id) => return :game(views.game(id, room, member))
      :summary(id) => return :summary(views.summary(id, room, member))
      :report(week) => return :report(views.week_report(room.board(member), week))
      :invitations => return :invitations(room.invitations(member))
      :farm => return :farm(room.farmstead(member))
      :propose(week, rotation) => return :proposed(room.propose(member, week, rotation))
      :correct(week, number, rotation) =>
        return :proposed(room.correct(member, week, number, rotation))
      :try_rotation(rotation) => return :forecast(forecast.try_out(room.board(member), rotation))
      :draft(plan) => return :draft(draft.of(room.board(member), plan))
      :play(move) => room.play(member, move)
      :take_seat(code) => room.take_seat(member, code)
      :leave_seat => room.leave_seat(member)
    }
  } catch refusal {
    return :refused(refusal)
  }

  :done
}

// **Take two games that differ in any way in the canal and in other people's holdings.** A member
// gets the same answer, or the same refusal, in both.
pub fn no_answer_shows_a_secret(edit one: Room, edit other: Room, member: Str, ask: Ask) -> Bool
    fails nothing {
  proved require one.looks_the_same_to(member, other)
  claim result

  answer(edit one, member, ask) == answer(edit other, member, ask)
}
