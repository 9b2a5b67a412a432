// The routes for what a farmer sees and does in private.
import json { Json }
import server/http { Request, Response, SignedIn }
import server/verbs { Verbs }
import ./field { Crop }
import ./game { Farmstead }
import ./holding { Openings }
import ./meeting { Ballot }
import ./room { Room }
import ./room_storage
import ./village { Name, Weeks }

pub fn add_routes(edit router: http.Router<Text>) {
  router.read("GET /games/:id/farm", show)
  router.write("PUT /games/:id/crop", plant)
  router.write("PUT /games/:id/weeks/:week/ballot", vote)
  router.write("PUT /games/:id/weeks/:week/gate", set_gate)
  router.write("POST /games/:id/weeks/:week/clearing", clear_silt)
}

fn show(caller: SignedIn<Text>, request: Request, id: Str) -> Farmstead {
  claim before Room.farmstead(_, member) { member == caller.id }

  room_storage.read(request, id, room => room.farmstead(caller.id))
}

data Planting is Json { crop: Crop }

fn plant(caller: SignedIn<Text>, request: Request, id: Str, planting: Planting) -> Response {
  room_storage.play(request, caller, id, :plant(planting.crop))
}

fn vote(
  caller: SignedIn<Text>,
  request: Request,
  id: Str,
  week: Weeks,
  ballot: Ballot,
) -> Response {
  room_storage.play(request, caller, id, :vote(week, ballot))
}

data GatePlan is Json { open: Openings }

fn set_gate(
  caller: SignedIn<Text>,
  request: Request,
  id: Str,
  week: Weeks,
  plan: GatePlan,
) -> Response {
  room_storage.play(request, caller, id, :set_gate(week, plan.open))
}

// A reach is known by the farm that it leads to.
data Clearing is Json { reach: Name }

fn clear_silt(
  caller: SignedIn<Text>,
  request: Request,
  id: Str,
  week: Weeks,
  work: Clearing,
) -> Response {
  room_storage.play(request, caller, id, :clear_silt(week, work.reach))
}
