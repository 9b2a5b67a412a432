// These tests break each rule in `State.rules` on purpose. The routes never do, so nothing else
// would notice if a rule were weakened or removed.
import ./game { Move }
import ./helpers { dry_week, mill_first, usual_village }
import ./meeting { Ballot }
import ./refusal { Refusal }
import ./rotation { Rotation, Turn }
import ./village { Village }

fn new_room(facilitator: Str, fund: Int = 120) -> Room {
  Room(
    facilitator,
    Village { ..usual_village(), fund },
    List.filled_by(6, farm => "{facilitator} {farm}"),
  )
}

fn seat(edit state: State, id: Str, member: Str, code: Str) {
  _ = state.rooms.update(id, room => room.take_seat(member, code)) catch _ { panic("no seat") }
}

fn game_in(state: State) -> Room { state.rooms.get("g") else panic("no game") }

fn change_game(edit state: State, act: fn(edit Room) fails Refusal) {
  _ = state.rooms.update("g", room => act(edit room) catch _ { panic("the move was refused") })
}

// Fay runs the game "g", and Ann plays it.
fn usual_state() -> State {
  var state = State {}
  state.rooms.insert("g", new_room("fay"))
  seat(edit state, "g", "ann", "fay 0")
  state
}

// Bo plays it too, and `author` has made a proposal.
fn with_proposal(author: Str, rotation: Rotation = dry_week) -> State {
  var state = usual_state()
  seat(edit state, "g", "bo", "fay 1")
  change_game(edit state, room => { _ = room.propose(author, 1, rotation) })
  state
}

// Returns whether the rules let `user_id` make this edit. Every test asks them through here.
fn is_allowed(user_id: Str, before: State = usual_state(), make_edit: fn(edit State)) -> Bool {
  var after = copy before, tx = saved_state.fake_tx(user_id, Moment.epoch())
  make_edit(edit after)
  saved_state.run_rules(before, after, edit tx)
  tx.broken_rule is none
}

// The edit saves `room` as the game "g".
fn may_save(user_id: Str, before: State, room: Room) -> Bool {
  is_allowed(user_id, before, state => state.rooms.put("g", room))
}

// The edit saves the game as it was before `act`, at this hour of its first week.
fn may_undo(user_id: Str, hour: Int, act: fn(edit Room) fails Refusal) -> Bool {
  var state = usual_state()
  change_game(edit state, room => {
    room.close_meeting("fay", 1, [])
    room.run("fay", 1, hour)
  })

  stale = game_in(state)
  change_game(edit state, act)
  may_save(user_id, state, stale)
}

test "a game's facilitator is whoever created it" {
  expect is_allowed("bo", state => state.rooms.insert("h", new_room("bo")))
  expect not is_allowed("bo", state => state.rooms.insert("h", new_room("fay")))
}

test "only its people change a game, and only its facilitator deletes it" {
  expect is_allowed("bo", state => seat(edit state, "g", "bo", "fay 1"))
  expect not is_allowed("cy", state => seat(edit state, "g", "bo", "fay 1"))
  expect is_allowed("fay", state => state.rooms.remove("g"))
  expect not is_allowed("ann", state => state.rooms.remove("g"))
}

test "nobody changes or undoes another farmer's move" {
  move = each(Move.plant(:onions), Move.set_gate(1, []), Move.clear_silt(1, "Mill"))
  expect may_undo("ann", 0, room => room.play("ann", move))
  expect not may_undo("fay", 0, room => room.play("ann", move))

  vote = Move.vote(1, Ballot {})
  expect is_allowed("ann", state => change_game(edit state, room => room.play("ann", vote)))
  expect not is_allowed("fay", state => change_game(edit state, room => room.play("ann", vote)))
}

test "only the facilitator moves a season on, and never back" {
  expect is_allowed(
    "fay",
    state => change_game(edit state, room => room.close_meeting("fay", 1, [])),
  )
  expect not is_allowed(
    "ann",
    state => change_game(edit state, room => room.close_meeting("fay", 1, [])),
  )
  expect not may_undo("fay", 0, room => room.run("fay", 1, 5))

  // Nobody voted, and the gates stay as they were, so only the clock shows this one.
  expect not may_undo("fay", 168, room => room.close_meeting("fay", 2, []))
}

test "a farmer can't take over a game by saving a new one in its place" {
  expect not is_allowed("ann", state => state.rooms.put("g", new_room("ann")))
}

test "nobody takes another farmer's seat from her" {
  expect is_allowed("ann", state => change_game(edit state, room => room.leave_seat("ann")))
  expect not is_allowed("fay", state => change_game(edit state, room => room.leave_seat("ann")))
  expect not may_undo("fay", 0, room => room.take_seat("bo", "fay 1"))
  expect not may_undo(each("fay", "ann"), 0, room => room.leave_seat("ann"))
}

test "the fund doesn't change without a meeting" {
  fund = each(120, 500)
  is_saved = is_allowed("fay", state => {
    state.rooms.put("g", new_room("fay", fund))
    seat(edit state, "g", "ann", "fay 0")
  })

  expect is_saved == (fund == 120)
}

test "a proposal isn't lost while its meeting is open" {
  var current = State {}
  current.rooms.insert("g", new_room("fay"))
  change_game(edit current, room => { _ = room.propose("fay", 1, dry_week) })
  expect not may_save("fay", current, new_room("fay"))
}

test "nobody but its author changes a proposal" {
  (author, user_id) = (each("fay", "ann"), each("fay", "ann", "bo", "cy"))
  before = with_proposal(author)
  var room = game_in(before)
  if user_id == "cy" { room.take_seat("cy", "fay 2") }  // She had no farm, as Fay has none.
  _ = room.correct(author, 1, 1, mill_first)
  expect may_save(user_id, before, room) == (user_id == author)
}

test "an author can't put her proposal in another's name" {
  expect not may_save("ann", with_proposal("ann"), game_in(with_proposal(each("fay", "bo"))))
}

test "an author can't change a rotation without a new version, or a version without a rotation" {
  expect not may_save("ann", with_proposal("ann"), game_in(with_proposal("ann", mill_first)))

  var put_back = game_in(with_proposal("ann"))
  for rotation in [mill_first, dry_week] { _ = put_back.correct("ann", 1, 1, rotation) }

  expect not may_save("ann", with_proposal("ann"), put_back)
}

test "a correction can't turn another farmer's vote to the new rotation" {
  vote = Move.vote(1, Ballot { proposal: 1 })
  var before = with_proposal("ann")
  change_game(edit before, room => room.play("bo", vote))
  var room = game_in(before)
  _ = room.correct("ann", 1, 1, mill_first)
  expect may_save("ann", before, room)

  room.play("bo", :vote(1, Ballot { proposal: 1, version: 2 }))
  expect not may_save("ann", before, room)

  // Here Bo's ballot is the very same, and only the rotation that it was cast for differs.
  fork_first = Rotation { releases: [], turns: [Turn { farm: "Fork", from: 0, to: 1 }] }
  var turned = game_in(with_proposal("ann", fork_first))
  turned.play("bo", vote)
  _ = turned.correct("ann", 1, 1, mill_first)
  expect not may_save("ann", before, turned)
}

test "a member runs at most 50 games" {
  expect is_allowed("fay", state => for i in 1..50 { state.rooms.insert("{i}", new_room("fay")) })
  expect not is_allowed(
    "fay",
    state => for i in 1..51 { state.rooms.insert("{i}", new_room("fay")) },
  )
}

test "a removed member's games are deleted, and others go on without her" {
  var state = State {}, tx = saved_state.fake_tx("fay", Moment.epoch())
  for name in ["fay", "bo"] { state.rooms.insert(name, new_room(name)) }
  seat(edit state, "bo", "fay", "bo 0")
  expect List.filled_by(3, _ => state.remove_from_a_game(edit tx, "fay")) == [true, true, false]
  expect state.rooms.get("bo")?.has_person("fay") == false
  expect state.rooms.all().keys() == ["bo"]
}
