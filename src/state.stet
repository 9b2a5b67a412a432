// The stored data, and the rules that it follows. Rows are kept in memory, and each change is
// synced to a log on disk before its response is sent.
import server/saved_state { Tx }
import server/store
import ./room { Room, RoomIndexes }

pub type State { pub rooms: store.Table<Text, Room, store.InMemory, RoomIndexes> = store.Table() }
pub State is store.Tables

pub const database = saved_state.Database<State>.new()

// Deletes one game that a removed member ran, or leaves one of her farms to run by itself. The
// library calls it as that member until it returns false. Each call is a change of its own, since
// she may be in more games than one change can save.
pub fn State.remove_from_a_game(edit self, edit tx: Tx, _member_id: Str) -> Bool {
  State { rooms: _ } = self  // A new table won't compile until it's listed here.
  [id] = @rooms.all_with_key(it => it.person, tx.user_id).limit(1).keys() else return false
  var room = @rooms.get(id) else panic("the index lists games that exist")
  if room.facilitator == tx.user_id {
    @rooms.remove(id)
  } else {
    room.leave_seat(tx.user_id) catch _ { panic("a person who isn't the facilitator has a farm") }
    @rooms.put(id, room)
  }

  true
}

pub State is saved_state.Stored {
  keeps_members = true

  // This runs after every change. If a rule is broken, nothing is saved.
  fn rules(before: State, after: State, edit tx: Tx) {
    State { rooms } = after  // A new table won't compile until it's listed here.

    own_games = rooms.all_new_values(before.rooms, room => room.facilitator, id => id == tx.user_id)
    kept_own_games = tx.keeps_rule("a game's facilitator is whoever created it", own_games)
    proved require kept_own_games

    // Only its people change a game, and only its facilitator deletes it or moves it on. Nobody
    // changes another's place, move or proposal, overrules the meeting or turns the clock back,
    // even by saving an old copy or a new game. These share one rule because each `all_changes`
    // copies the game.
    own_part = rooms.all_changes(before.rooms, (_, old_room, new_room) => {
      was = old_room else return new_room?.has_person(tx.user_id) == true
      now = new_room else return was.facilitator == tx.user_id
      (was.has_person(tx.user_id) or now.has_person(tx.user_id))
        and now.keeps_others_places(was, tx.user_id)
        and now.keeps_agenda(was, tx.user_id)
        and now.keeps_others_moves(was, tx.user_id)
        and now.keeps_time(was, tx.user_id)
    })

    kept_own_part = tx.keeps_rule("a member changes only her own part of a game", own_part)
    proved require kept_own_part

    within_quota = rooms.all_new_values(
      before.rooms,
      room => room.facilitator,
      id => rooms.count_by(it => it.facilitator, id) <= 50,
    )
    tx.guard_rule(
      "a member runs at most 50 games",
      within_quota,
      message: "You have 50 games already. Delete one first.",
    )
  }
}
