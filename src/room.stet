// A game and the people in it. The fields are private, so every way to see or change a game is in
// this file, and each asks who is calling.
import server/store
import ./village { Village }

pub type Room { pub readonly facilitator: Text, village: Village }
pub Room is store.Row, Equal

pub fn Room.new(facilitator: Str, village: Village) -> Room {
  claim result.facilitator == facilitator

  Room { facilitator, village }
}
