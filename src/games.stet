// The routes that set up a game.
import error
import json { Json }
import server/http { Created, Reply, Request, Response, SignedIn }
import server/verbs { Verbs }
import ./room { Room }
import ./state { database }
import ./village { BadSetup, Setup, Village }

pub fn add_routes(edit router: http.Router<Text>) { router.write("POST /games", create) }

data NewGame is Json { id: Text, village: Village }

fn create(caller: SignedIn<Text>, request: Request, setup: Setup) -> Response {
  village = setup.village() catch problem { fail refuse_setup(problem) }
  database.write(request, caller, (state, tx) => {
    id = tx.new_id()
    state.rooms.insert(id, Room(tx.user_id, village))
    Created(NewGame { id, village }).respond()
  })
}

fn refuse_setup(problem: BadSetup) -> error.Error {
  match problem {
    :farm_count => error.bad_request("a village has 2 to 24 farms", code: "farm_count")
    :repeated_name => error.bad_request("two farms have the same name", code: "repeated_name")
    :unknown_neighbor =>
      error.bad_request("`below` has to name an earlier farm", code: "unknown_neighbor")
  }
}
