// How routes get at a stored game. A refusal becomes the reply, and then nothing is saved.
import server/http { Request, Response, SignedIn }
import server/saved_state { Tx }
import ./game { Move }
import ./refusal { or_refuse, Refusal }
import ./room { Room }
import ./state { database, State }

pub fn read<T: Owned + Copy>(request: Request, id: Str, look: fn(Room) -> T fails Refusal) -> T {
  database.read(
    request,
    state => or_refuse(() => state.rooms.read(id, look) else fail Refusal.not_found),
  )
}

// The change is made for the member `tx.user_id`, whom `State.rules` holds to account.
pub fn write(
  request: Request,
  caller: SignedIn<Text>,
  act: fn(edit State, Tx) -> Response fails Refusal,
) -> Response {
  database.write(request, caller, (state, tx) => or_refuse(() => act(edit state, tx)))
}

// The store writes whatever it's given, even a game that's equal to the one it has. Finding out
// takes a pass over the whole game, so only a route that needs it asks for `if_different`.
pub type Saves = always | if_different

pub fn change(
  request: Request,
  caller: SignedIn<Text>,
  id: Str,
  saves: Saves = :always,
  act: fn(edit Room, Tx) -> Response fails Refusal,
) -> Response {
  write(request, caller, (state, tx) => {
    var room = state.rooms.get(id) else fail Refusal.not_found
    response = act(edit room, tx)
    is_skipped = saves is :if_different and state.rooms.read(id, stored => stored == room) == true
    if not is_skipped { state.rooms.put(id, room) }
    response
  })
}

pub fn play(request: Request, caller: SignedIn<Text>, id: Str, move: Move) -> Response {
  claim before Room.play(_, _, played) { played == move }

  change(request, caller, id, (room, tx) => {
    room.play(tx.user_id, move)
    http.empty(204)
  })
}
