// Proposals, corrections and the count, and so how a vote goes out of date.
//
// A vote is for a rotation: the one that its proposal had when the ballot was cast.
// 1. A ballot is accepted only if it names its proposal's `version`. So the voter has read the
//    rotation that's on the board, and her holding needs no copy of it yet.
// 2. The first correction that replaces that rotation copies it to her `before_correction`.
// 3. While the proposal says anything but that copy, her vote is outdated, and isn't counted.
// 4. A new ballot, or the end of the meeting, drops the copy.
//
// The ballot's `version` can't take the place of the copy. A proposal that's put back has a new
// version, yet its old votes count again. And a farmer whose vote is outdated is shown the rotation
// that she voted for, which the board no longer has.
part of game

// What the proposal on a farm's ballot says now.
fn Game.now_proposed(self, farm: Size) -> read Rotation? {
  number = try @holdings[farm].ballot?.proposal
  (try @board.proposals.first_where(it => it.number == number)).rotation
}

// What it said when she voted.
fn Game.voted_for(self, farm: Size) -> read Rotation? {
  if @holdings[farm].before_correction is some(rotation) { return rotation }
  @now_proposed(farm)
}

// What she voted for, but only if her proposal now says something else.
fn Game.outdated_vote(self, farm: Size) -> read Rotation? {
  rotation = try @holdings[farm].before_correction
  if @now_proposed(farm) == rotation { return none }
  rotation
}

pub fn Game.propose(edit self, week: Int, author: Name?, rotation: Rotation) -> Proposal {
  claim identical(self, Game { ..old self, board: @board })
  claim before Board.propose(_, _, who, proposed) { who == author and proposed == rotation }

  @board.propose(week, author, rotation)
}

// Those who have voted for the proposal keep their ballots, and a copy of what they voted for.
pub fn Game.correct(
  edit self,
  week: Int,
  author: Name?,
  number: Int,
  rotation: Rotation,
) -> Proposal {
  claim before Board.correct(_, in_week, who, which, proposed) {
    in_week == week and who == author and which == number and proposed == rotation
  }

  // The board alone decides on it, so a refusal tells the author nothing about the ballots.
  spec board = old @board
  claim succeeds == (board.check_correction(week, author, number, rotation) succeeds)
  claim if fails Refusal(why) {
    board.check_correction(week, author, number, rotation) fails why
  }

  claim if fails { identical(self, old self) }
  claim if succeeds {
    board.proposals.first_where(it => it.number == number) is some(was)
      and result.version == was.version + (if rotation == was.rotation { 0 } else { 1 })
      and result == Proposal { number, version: result.version, author, rotation }
      and @board.proposals.has(result)
  }

  // **A correction changes nobody's ballot, nor which rotation she voted for.**
  claim @canal == old @canal
  claim every farm, was in old @holdings {
    @holdings[farm] == Holding { ..was, before_correction: @holdings[farm].before_correction }
      and @voted_for(farm) == (old self).voted_for(farm)
  }

  replaced = @board.correct(week, author, number, rotation)
  if replaced != rotation {
    for edit holding in @holdings {
      // If she has a copy already, that's what she voted for, and `replaced` came later.
      if holding.ballot?.proposal == number and holding.before_correction is none {
        holding.before_correction = replaced
      }
    }
  }

  @board.proposal(number)
}

// An outdated vote is for no proposal, but the ballot's gauges still count.
fn Game.ballots_to_count(self, voters: [Size]) -> List<Ballot> {
  claim result == @ballots_of(voters)

  voters.filter_map(farm => {
    ballot = try @holdings[farm].ballot
    if @outdated_vote(farm) is none { ballot } else { Ballot { ..ballot, proposal: none } }
  })
}

// `voters` has the farms that have a player.
pub fn Game.close_meeting(edit self, week: Int, voters: [Size]) {
  claim succeeds == (old @board.phase is :meeting and week == old @board.weeks.size + 1)
  claim if fails { identical(self, old self) }
  claim if succeeds {
    @board.obeys_vote(old @board, (old self).ballots_of(voters), voters.size)
  }

  claim @canal == old @canal
  claim every farm, was in old @holdings {
    @holdings[farm].field == was.field and @holdings[farm].weeks_worked == was.weeks_worked
  }

  // The count is handed those ballots, and nothing else that's private.
  claim before Board.close_meeting(_, _, ballots, players) {
    ballots == (old self).ballots_of(voters) and players == voters.size
  }

  // No ballot is left to be counted again next week.
  claim if succeeds {
    every holding in @holdings { holding.ballot is none and holding.before_correction is none }
  }

  @board.close_meeting(week, @ballots_to_count(voters), voters.size)
  for farm, edit holding in @holdings {
    holding.start_week(@board.village.farms[farm].name, @board.rotation)
  }
}

// The rest is for the claims. It says which votes count without asking `outdated_vote`, so that a
// slip there can't change both.

// A ballot counts for its proposal just when that says what was voted for.
spec fn Game.ballot_of(self, farm: Int) -> Ballot? {
  if not 0 <= farm < @holdings.size { return none }
  ballot = try @holdings[farm].ballot
  is_current = @voted_for(farm) == @now_proposed(farm)
  if is_current { ballot } else { Ballot { version: ballot.version, gauges: ballot.gauges } }
}

pub spec fn Game.ballots_of(self, voters: [Int]) -> [Ballot] {
  voters.filter_map(farm => @ballot_of(farm))
}

spec fn Game.backers(self, voters: [Int], rotation: Rotation) -> Int {
  voters.count(farm => 0 <= farm < @holdings.size and @voted_for(farm) == rotation)
}

// **No rotation comes in unless most of the players voted for that very rotation,** however its
// proposal was corrected. Closing a meeting claims what this requires.
pub proof fn no_rotation_is_swapped_in(game: Game, voters: [Int], after: Board) {
  require after.obeys_vote(game.board, game.ballots_of(voters), voters.size)

  claim after.rotation == game.board.rotation
    or 2 * game.backers(voters, after.rotation) > voters.size

  ballots = game.ballots_of(voters)
  carried = game.board.proposals.first_where(
    it => 2 * votes_for_proposal(ballots, it.number) > voters.size
  ) else return
  votes_are_from_backers(game, voters, carried)
}

proof fn votes_are_from_backers(game: Game, voters: [Int], proposal: Proposal) {
  require game.board.proposals.first_where(it => it.number == proposal.number) == proposal
  claim votes_for_proposal(game.ballots_of(voters), proposal.number)
    == voters.count(farm => game.ballot_of(farm)?.proposal == proposal.number)
    <= game.backers(voters, proposal.rotation)

  if voters.size > 0 {
    votes_are_from_backers(game, voters[..voters.size - 1], proposal)
  }
}
