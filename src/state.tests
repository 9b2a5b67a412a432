// These tests break each rule in `State.rules` on purpose. The routes never do, so nothing else
// would notice if a rule were weakened or removed.
import ./helpers { usual_village }

fn new_room(facilitator: Str) -> Room {
  Room(facilitator, usual_village(), List.filled_by(6, farm => "{facilitator} {farm}"))
}

fn seat(edit state: State, id: Str, member: Str, code: Str) {
  _ = state.rooms.update(id, room => room.take_seat(member, code)) catch _ { panic("no seat") }
}

// Returns whether the rules let `user_id` make this edit, when Fay runs the game "g" and Ann plays
// it.
fn is_allowed(user_id: Str, make_edit: fn(edit State)) -> Bool {
  var before = State {}
  before.rooms.insert("g", new_room("fay"))
  seat(edit before, "g", "ann", "fay 0")
  var after = copy before, tx = saved_state.fake_tx(user_id, Moment.epoch())
  make_edit(edit after)
  saved_state.run_rules(before, after, edit tx)
  tx.broken_rule is none
}

test "a game's facilitator is whoever created it" {
  expect is_allowed("bo", state => state.rooms.insert("h", new_room("bo")))
  expect not is_allowed("bo", state => state.rooms.insert("h", new_room("fay")))
}

test "only its people change a game, and only its facilitator deletes it" {
  expect is_allowed("bo", state => seat(edit state, "g", "bo", "fay 1"))
  expect not is_allowed("cy", state => seat(edit state, "g", "bo", "fay 1"))
  expect is_allowed("fay", state => state.rooms.remove("g"))
  expect not is_allowed("ann", state => state.rooms.remove("g"))
}

test "a member runs at most 50 games" {
  expect is_allowed("fay", state => for i in 1..50 { state.rooms.insert("{i}", new_room("fay")) })
  expect not is_allowed(
    "fay",
    state => for i in 1..51 { state.rooms.insert("{i}", new_room("fay")) },
  )
}

test "a removed member's games are deleted, and others go on without her" {
  var state = State {}, tx = saved_state.fake_tx("fay", Moment.epoch())
  for name in ["fay", "bo"] { state.rooms.insert(name, new_room(name)) }
  seat(edit state, "bo", "fay", "bo 0")
  state.remove_member(edit tx, "fay")
  expect state.rooms.get("bo")?.has_person("fay") == false
  expect state.rooms.all().keys() == ["bo"]
}
