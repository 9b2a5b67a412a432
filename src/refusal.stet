// Why a request is refused. None of these depends on another farmer's secrets.
import error

pub table Refusal      | status: u16 | message: error.Sentence {
  not_found            | 404         | "there's no such game, invitation or report"
  facilitator_only     | 403         | "only the facilitator may do that"
  farmers_only         | 403         | "only a farmer may do that"
  not_your_proposal    | 403         | "only its author may correct a proposal"
  already_in_game      | 409         | "you're already in this game"
  wrong_week           | 409         | "the game isn't in that week"
  meeting_is_closed    | 409         | "this week's meeting has closed"
  meeting_is_open      | 409         | "this week's meeting hasn't closed yet"
  season_is_over       | 409         | "the season is over"
  unknown_farm         | 400         | "the village has no such farm"
  not_a_branch         | 400         | "a diversion has to name the first farm on a branch of a fork"
  repeated_farm        | 400         | "an order may name each farm only once"
  too_many_hours       | 400         | "an order's slots may add up to 168 hours at most"
  unknown_proposal     | 400         | "the open meeting has no such proposal"
  too_many_proposals   | 409         | "you've made your two proposals for this meeting"
  proposal_has_changed | 409         | "that isn't the proposal's version: read it again"
  has_gauge            | 409         | "that farm already has a gauge"
  crop_is_sown         | 409         | "crops can't be changed once the season's first hour has run"
  has_worked           | 409         | "you've already cleared silt this week"
  hour_is_past         | 409         | "that hour has already been run"
}

// Turns a refusal into the error that's sent, whose code is the refusal's name.
pub fn or_refuse<T: Owned>(attempt: fn() -> T fails Refusal) -> T {
  attempt() catch refusal {
    fail error.new(refusal.status, refusal.message, code: "{refusal}")
  }
}
