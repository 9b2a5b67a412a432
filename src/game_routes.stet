// The routes that set up a game and bring people into it.
import codec
import error
import json { Json }
import server/http { Created, Reply, Request, Response, SignedIn }
import server/verbs { Verbs }
import ./refusal { or_refuse, Refusal }
import ./room { Invitation, Room }
import ./room_storage
import ./state { database }
import ./views { GameView, Summary }
import ./village { BadSetup, Setup }

pub fn add_routes(edit router: http.Router<Text>) {
  router.write("POST /games", create)
  router.read("GET /games", list)
  router.read("GET /games/:id", show)
  router.write("DELETE /games/:id", delete)
  router.read("GET /games/:id/invitations", invitations)
  router.write("POST /seats", take_seat)
  router.write("DELETE /games/:id/seat", leave_seat)
}

fn create(caller: SignedIn<Text>, request: Request, setup: Setup) -> Response {
  village = setup.village() catch problem { fail refuse_setup(problem) }
  codes = village.farms.map(_ => codec.hex(Random.bytes(10)))
  database.write(request, caller, (state, tx) => {
    id = tx.new_id()
    room = Room(tx.user_id, village, codes)
    view = or_refuse(() => views.game(id, room, tx.user_id))
    state.rooms.insert(id, room)
    Created(view).respond()
  })
}

fn refuse_setup(problem: BadSetup) -> error.Error {
  match problem {
    :farm_count => error.bad_request("a village has 2 to 24 farms", code: "farm_count")
    :repeated_name => error.bad_request("two farms have the same name", code: "repeated_name")
    :unknown_neighbor =>
      error.bad_request("`below` has to name an earlier farm", code: "unknown_neighbor")
  }
}

data Wanted is http.Query { from: Text = "" }
data Games { games: List<Summary>, next: Text? }
Games is Json { writes_null = true }

fn list(caller: SignedIn<Text>, request: Request, wanted: Wanted) -> Games {
  database.read(request, state => {
    rows = state.rooms.all_with_key(it => it.person, caller.id)
    page =
      rows.page(wanted.from, 50, (id, room) => or_refuse(() => views.summary(id, room, caller.id)))
    Games { games: page.items, next: page.next }
  })
}

fn show(caller: SignedIn<Text>, request: Request, id: Str) -> GameView {
  room_storage.read(request, id, room => views.game(id, room, caller.id))
}

fn delete(caller: SignedIn<Text>, request: Request, id: Str) -> Response {
  room_storage.write(request, caller, (state, tx) => {
    room = state.rooms.get(id) else fail Refusal.not_found
    room.check_facilitator(tx.user_id)
    state.rooms.remove(id)
    http.empty(204)
  })
}

data Invitations is Json { invitations: List<Invitation> }

fn invitations(caller: SignedIn<Text>, request: Request, id: Str) -> Invitations {
  Invitations { invitations: room_storage.read(request, id, room => room.invitations(caller.id)) }
}

type Code = Text where it.size <= 100
data Acceptance is Json { code: Code }

fn take_seat(caller: SignedIn<Text>, request: Request, acceptance: Acceptance) -> Response {
  room_storage.write(request, caller, (state, tx) => {
    (id, found) = state.rooms.find(it => it.invitation, acceptance.code) else fail Refusal.not_found
    var room = found
    room.take_seat(tx.user_id, acceptance.code)
    view = views.game(id, room, tx.user_id)
    state.rooms.put(id, room)
    Created(view).respond()
  })
}

fn leave_seat(caller: SignedIn<Text>, request: Request, id: Str) -> Response {
  room_storage.change(request, caller, id, (room, tx) => {
    room.leave_seat(tx.user_id)
    http.empty(204)
  })
}
