// A whole season: the public board, the hidden canal, and each farmer's private holding. This
// file has what's true of every game, and its parts in src/game/ have what can be done with one.
part game/farmstead, game/hours, game/moves, game/votes

import json { Json }
import server/store
import ./board { Board }
import ./canal { Canal, released_ago, released_before }
import ./field { Crop, Field, liters_per_mm }
import ./holding { Harvest, Holding, Openings }
import ./layout { Flow, Layout, Silt }
import ./meeting { Ballot, Proposal, votes_for_proposal }
import ./refusal { Refusal }
import ./rotation { Hour, Rotation }
import ./village { hours_from_dam, Name, Village }

pub type Game { pub readonly board: Board, canal: Canal, holdings: List<Holding> }
  claim @holdings.size == @canal.channels.size == @board.village.farms.size

  // The canal's account starts at the reservoir and ends in the fields.
  claim @canal.releases.sum() == @board.village.reservoir_liters - @board.reservoir
  claim @canal.delivered == @holdings.sum(holding => holding.field.received)

  // The canal is always the village's own, and has been sent what the board says was released.
  // allow(slow-guard): a village has at most 24 farms.
  claim every at, reach in @canal.layout.reaches { reach.leads_to(@board.village.farms, at) }
  claim @canal.releases == @board.releases()
  claim every method {
    @canal.layout == old @canal.layout and @board.village == old @board.village
  }

  // No field has had more than left the dam long enough ago to reach it.
  // allow(slow-guard): a season has at most 24 farms and 2,688 hours.
  claim every farm, holding in @holdings {
    holding.field.received
      <= released_before(@canal.releases, @canal.layout.reaches[farm].travel_hours())
  }

  claim every method except [close_meeting] { @board.keeps_decisions_of(old @board) }

  // Each of these says what it puts on the board.
  claim every method except [propose, correct, close_meeting, run, run_hour] {
    @board == old @board
  }

  // **Only a farmer's own move changes the game unseen.** Anything else that left the board alone
  // could be repeated in secret, to probe the holdings by how long replies take.
  claim every method except [play] { @board != old @board or self == old self }

pub Game is store.Row, Equal

pub fn Game.new(village: Village) -> Game {
  claim result.board.village == village and result.canal.layout == Layout(village)

  holdings = List.filled(village.farms.size, Holding {})
  Game { board: Board(village), canal: Canal(Layout(village)), holdings }
}

// **In no game has a field had water that can't have traveled there.** This is measured by the
// village as the facilitator described it, and by the releases that the meeting can read.
pub proof fn no_field_is_ahead_of_the_water(game: Game, farm: Size) {
  require farm < game.holdings.size

  claim game.holdings[farm].field.received
    <= released_before(game.board.releases(), hours_from_dam(game.board.village.farms, farm))

  layout.travel_is_as_described(game.canal.layout, game.board.village.farms, farm)
}
