// The routes for a week: its meeting, its hours and its report.
import json { Json }
import server/http { Created, Reply, Request, Response, SignedIn }
import server/verbs { Verbs }
import ./meeting { Ballot }
import ./rooms
import ./rotation { Hour, Rotation }
import ./views { WeekReport }

pub fn add_routes(edit router: http.Router<Text>) {
  router.write("POST /games/:id/weeks/:week/proposals", propose)
  router.write("PUT /games/:id/weeks/:week/ballot", vote)
  router.write("POST /games/:id/weeks/:week/close", close_meeting)
  router.write("POST /games/:id/weeks/:week/run", run)
  router.read("GET /games/:id/weeks/:week", show_report)
}

fn propose(
  caller: SignedIn<Text>,
  request: Request,
  id: Str,
  week: Int,
  rotation: Rotation,
) -> Response {
  rooms.change(
    request,
    caller,
    id,
    room => Created(room.propose(caller.id, week, rotation)).respond(),
  )
}

fn vote(caller: SignedIn<Text>, request: Request, id: Str, week: Int, ballot: Ballot) -> Response {
  rooms.play(request, caller, id, :vote(week, ballot))
}

fn close_meeting(caller: SignedIn<Text>, request: Request, id: Str, week: Int) -> Response {
  rooms.change(request, caller, id, room => {
    room.close_meeting(caller.id, week)
    http.json_of(200, views.week_report(room.board(caller.id), week))
  })
}

data Run is Json { until: Hour }

fn run(caller: SignedIn<Text>, request: Request, id: Str, week: Int, asked: Run) -> Response {
  rooms.change(request, caller, id, room => {
    room.run(caller.id, week, asked.until)
    http.json_of(200, views.week_report(room.board(caller.id), week))
  })
}

fn show_report(caller: SignedIn<Text>, request: Request, id: Str, week: Int) -> WeekReport {
  rooms.read(request, id, room => views.week_report(room.board(caller.id), week))
}
