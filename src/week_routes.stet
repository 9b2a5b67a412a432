// The routes for a week's public side: its proposals, its count, its hours, its report, and
// forecasts of it.
import json { Json }
import server/http { Created, Reply, Request, Response, SignedIn }
import server/verbs { Verbs }
import ./draft { Draft, Plan }
import ./forecast { Forecast }
import ./room_storage
import ./rotation { Hour, Rotation }
import ./views { WeekReport }
import ./village { Weeks }

// Any draft has to fit. One has at most 48 turns and 168 diversions, and JSON may write the name in
// each as 480 bytes.
const max_rotation_bytes = 128 << 10

pub fn add_routes(edit router: http.Router<Text>) {
  router.with(http.Options { max_body: max_rotation_bytes }, group => {
    group.write("POST /games/:id/weeks/:week/proposals", propose)
    group.write("PUT /games/:id/weeks/:week/proposals/:number", correct)
    group.read("POST /games/:id/forecast", try_rotation)
  })

  router.write("POST /games/:id/weeks/:week/close", close_meeting)
  router.write("POST /games/:id/weeks/:week/run", run)
  router.read("GET /games/:id/weeks/:week", show_report)
  router.read("GET /games/:id/forecast", forecast_choices)
  router.read("POST /games/:id/draft", draft_rotation)
}

fn propose(
  caller: SignedIn<Text>,
  request: Request,
  id: Str,
  week: Weeks,
  rotation: Rotation,
) -> Response {
  room_storage.change(
    request,
    caller,
    id,
    (room, tx) => Created(room.propose(tx.user_id, week, rotation)).respond(),
  )
}

fn correct(
  caller: SignedIn<Text>,
  request: Request,
  id: Str,
  week: Weeks,
  number: Int,
  rotation: Rotation,
) -> Response {
  // A correction to the same rotation changes nothing, and so mustn't write the game again.
  room_storage.change(request, caller, id, saves: :if_different, (room, tx) => {
    http.json_of(200, room.correct(tx.user_id, week, number, rotation))
  })
}

fn close_meeting(caller: SignedIn<Text>, request: Request, id: Str, week: Weeks) -> Response {
  room_storage.change(request, caller, id, (room, tx) => {
    // A deleted account keeps its seat until a background job gets to it.
    removed = room.players().filter(player => tx.members.get(player) is none)
    room.close_meeting(tx.user_id, week, removed)
    http.json_of(200, views.week_report(room.board(tx.user_id), week))
  })
}

data Run is Json { until: Hour }

fn run(caller: SignedIn<Text>, request: Request, id: Str, week: Weeks, asked: Run) -> Response {
  room_storage.change(request, caller, id, (room, tx) => {
    room.run(tx.user_id, week, asked.until)
    http.json_of(200, views.week_report(room.board(tx.user_id), week))
  })
}

fn show_report(caller: SignedIn<Text>, request: Request, id: Str, week: Weeks) -> WeekReport {
  room_storage.read(request, id, room => views.week_report(room.board(caller.id), week))
}

// The meeting's choices side by side. `proposals` is in the order of their numbers.
data Choices is Json { current: Forecast, proposals: List<Forecast> }

fn forecast_choices(caller: SignedIn<Text>, request: Request, id: Str) -> Choices {
  room_storage.read(request, id, room => {
    board = room.board(caller.id)
    proposals = board.proposals.map(proposal => forecast.of(board, proposal.rotation))
    Choices { current: forecast.of(board, board.rotation), proposals }
  })
}

fn try_rotation(caller: SignedIn<Text>, request: Request, id: Str, rotation: Rotation) -> Forecast {
  room_storage.read(request, id, room => forecast.try_out(room.board(caller.id), rotation))
}

fn draft_rotation(caller: SignedIn<Text>, request: Request, id: Str, plan: Plan) -> Draft {
  room_storage.read(request, id, room => draft.of(room.board(caller.id), plan))
}
