// A game and the people in it. The game is private, so every way to see or change it is in this
// file, and each asks which member is calling.
import json { Json }
import server/store
import ./board { Board }
import ./game { Farmstead, Game, Move }
import ./meeting { Proposal }
import ./rotation { Hour, Rotation }
import ./refusal { Refusal }
import ./village { Name, Village }

// An invitation works once. A farm that its player has left stays empty, so that nobody inherits
// her secrets.
type Seat = invited(code: Text) | taken(member: Text) | left

pub type Room { pub readonly facilitator: Text, seats: List<Seat>, game: Game }
  claim @seats.size == @game.board.village.farms.size

  // Nobody has two votes, and the facilitator has none.
  // allow(slow-guard): a village has at most 24 farms.
  claim every at, seat in @seats {
    if seat is :taken(member) {
      member != @facilitator and every earlier in 0..at { @seats[earlier] != seat }
    }
  }

  claim every method except [close_meeting] { @game.board.keeps_decisions_of(old @game.board) }

pub Room is store.Row, Equal

pub data RoomIndexes {
  facilitator: store.Index<Text>,
  person: store.Index<Text>,
  invitation: store.Index<Text>,
}

pub RoomIndexes is store.Indexes<Text, Room> {
  fn add_keys(edit self, _id: Text, room: Room) {
    claim every member: Text {
      @facilitator.has(member) == ((old @facilitator).has(member) or member == room.facilitator)
    }

    claim every member: Text {
      @person.has(member) == ((old @person).has(member) or room.has_person(member))
    }

    @facilitator.add(room.facilitator)
    @person.add(room.facilitator)
    for at, seat in room.seats {
      invariant every member: Text {
        @person.has(member)
          == ((old @person).has(member)
            or member == room.facilitator
            or room.seats[..at].has(:taken(member)))
      }

      match seat {
        :invited(code) => @invitation.add_unique(code)
        :taken(member) => @person.add(member)
        :left => {}
      }
    }
  }
}

// `codes` has an invitation for each farm.
pub fn Room.new(facilitator: Str, village: Village, codes: [Text]) -> Room {
  require codes.size == village.farms.size
  claim result.facilitator == facilitator

  Room { facilitator, seats: codes.map(code => :invited(code)), game: Game(village) }
}

pub fn Room.has_person(self, member: Str) -> Bool {
  member == @facilitator or @farm_of(member) is not none
}

fn Room.farm_of(self, member: Str) -> Size? {
  @seats.find_where(seat => seat is :taken(player) and player == member)
}

// To an outsider, the game doesn't exist.
fn Room.check_person(self, member: Str) {
  if not @has_person(member) { fail Refusal.not_found }
}

pub fn Room.check_facilitator(self, member: Str) {
  claim succeeds == (member == @facilitator)

  @check_person(member)
  if member != @facilitator { fail Refusal.facilitator_only }
}

fn Room.own_farm(self, member: Str) -> Size {
  @check_person(member)
  @farm_of(member) else fail Refusal.farmers_only
}

pub fn Room.board(self, member: Str) -> read Board {
  claim if succeeds { member == @facilitator or @seats.has(:taken(member)) }

  @check_person(member)
  @game.board
}

// The name of the member's farm, if she has one.
pub fn Room.farm_name(self, member: Str) -> Name? {
  @game.board.village.farms[try @farm_of(member)].name
}

pub fn Room.players(self) -> List<Text> {
  @seats.filter_map(seat => if seat is :taken(member) { member } else { none })
}

// The farms that have a player now, apart from those of the `removed` members.
pub spec fn Room.voters(self, removed: [Text]) -> [Int] {
  range_list(0, @seats.size)
    .filter(farm => @seats.get(farm) is some(:taken(member)) and not removed.has(member))
}

pub fn Room.played_farms(self, removed: [Text] = []) -> List<Size> {
  claim result == @voters(removed)

  var farms = List<Size>()
  for farm, seat in @seats {
    if seat is :taken(member) and not removed.has(member) { farms.push(farm) }
  }

  farms
}

pub data Invitation is Json { farm: Name, code: Text }

// Those that haven't been used.
pub fn Room.invitations(self, member: Str) -> List<Invitation> {
  claim succeeds == (member == @facilitator)

  @check_facilitator(member)
  var unused = List<Invitation>()
  for at, farm in @game.board.village.farms {
    if @seats[at] is :invited(code) { unused.push(Invitation { farm: farm.name, code }) }
  }

  unused
}

pub fn Room.take_seat(edit self, member: Str, code: Str) {
  // Nobody's farm can be taken from her, and a used invitation opens nothing.
  claim every farm, seat in old @seats { seat == :invited(code) or @seats[farm] == seat }

  farm = @seats.find(:invited(code)) else fail Refusal.not_found
  if @has_person(member) { fail Refusal.already_in_game }
  @seats[farm] = :taken(member)
}

pub fn Room.leave_seat(edit self, member: Str) {
  farm = @own_farm(member)
  @seats[farm] = :left
}

pub fn Room.farmstead(self, member: Str) -> Farmstead {
  // A member sees only the farm that she sits at.
  claim before Game.farmstead(_, farm) { @seats[farm] == :taken(member) }

  @game.farmstead(@own_farm(member))
}

// The two agree in all that the member may know: who sits where, the board, and her own farm.
pub spec fn Room.looks_the_same_to(self, member: Str, other: Room) -> Bool {
  (@facilitator, @seats, @game.board) == (other.facilitator, other.seats, other.game.board)
    and every farm, seat in @seats {
      if seat is :taken(player) and player == member { @game.has_same_farm(other.game, farm) }
    }
}

pub fn Room.play(edit self, member: Str, move: Move) {
  // A member plays only the farm that she sits at.
  claim before Game.play(_, farm, _) { (old @seats)[farm] == :taken(member) }

  // Her move goes to the game as she made it, and the game alone decides on it.
  claim before Game.play(_, _, played) { played == move }
  claim if (old @seats).has(:taken(member)) { Game.play called }
  claim succeeds == (Game.play returned _)

  @game.play(@own_farm(member), move)
}

pub fn Room.propose(edit self, member: Str, week: Int, rotation: Rotation) -> Proposal {
  @check_person(member)
  @game.propose(week, @farm_name(member), rotation)
}

pub fn Room.correct(
  edit self,
  member: Str,
  week: Int,
  number: Int,
  rotation: Rotation,
) -> Proposal {
  @check_person(member)
  @game.correct(week, @farm_name(member), number, rotation)
}

// `removed` has the players whose accounts have been deleted.
pub fn Room.close_meeting(edit self, member: Str, week: Int, removed: [Text]) {
  claim member == @facilitator or identical(self, old self)
  claim if fails { identical(self, old self) }

  // **The meeting does what most of its players voted for.** Each has one ballot: her farm's.
  spec voters = (old self).voters(removed)
  claim if succeeds {
    @game.board.obeys_vote(old @game.board, (old @game).ballots_of(voters), voters.size)
  }

  @check_facilitator(member)
  @game.close_meeting(week, @played_farms(removed))
}

pub fn Room.run(edit self, member: Str, week: Int, until: Hour) {
  claim member == @facilitator or identical(self, old self)
  claim if succeeds { @game.board.is_after_watering(old @game.board, until) }

  @check_facilitator(member)
  @game.run(week, until)
}

// The rest are for `State.rules`, which asks them of each change that `member` makes.
pub fn Room.keeps_others_places(self, earlier: Room, member: Str) -> Bool {
  @facilitator == earlier.facilitator
    and @seats.size == earlier.seats.size
    and every farm, seat in earlier.seats {
      match (seat, @seats[farm]) {
        (:invited(_), :taken(player)) | (:taken(player), :left) => player == member
        else => seat == @seats[farm]
      }
    }
}

pub fn Room.keeps_agenda(self, earlier: Room, member: Str) -> Bool {
  @game.board.keeps_agenda(earlier.game.board, proposal => earlier.is_author(member, proposal))
}

fn Room.is_author(self, member: Str, proposal: Proposal) -> Bool {
  if proposal.author is none { return member == @facilitator }
  any at, farm in @game.board.village.farms {
    farm.name == proposal.author and @seats[at] is :taken(player) and player == member
  }
}

pub fn Room.keeps_others_moves(self, earlier: Room, member: Str) -> Bool {
  every farm, seat in earlier.seats {
    (seat is :taken(player) and player == member) or @game.keeps_moves(earlier.game, farm)
  }
}

pub fn Room.keeps_time(self, earlier: Room, member: Str) -> Bool {
  (now, was) = (@game.clock(), earlier.game.clock())
  if member == earlier.facilitator { now.0 >= was.0 and now.1 >= was.1 } else { now == was }
}
