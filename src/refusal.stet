// Why the game's rules refuse a move. None of these depends on another farmer's secrets.
pub type Refusal = wrong_week
  | meeting_is_closed
  | meeting_is_open
  | season_is_over
  | unknown_farm
  | unknown_proposal
  | too_many_proposals
  | has_gauge
  | crop_is_sown
  | has_worked
  | hour_is_past
