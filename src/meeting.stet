// How the weekly meeting turns secret ballots into decisions.
import json { Json }
import ./rotation { Rotation }
import ./village { max_farms, Name }

pub const gauge_cost = 50

// `author` is a farm, or none for the facilitator.
pub data Proposal is Json { number: Int, version: Int = 1, author: Name?, rotation: Rotation }

// Each change of rotation makes a new version, so a version only ever stands for one rotation.
pub fn Proposal.is_correction_of(self, earlier: Proposal) -> Bool {
  @number == earlier.number
    and @author == earlier.author
    and @version - 1 == earlier.version
    and @rotation != earlier.rotation
}

// `proposal` is a proposal's number, or none to keep the rotation as it is. `version` is the one
// that the voter read, and none means 1. `gauges` has the farms at whose gates she wants a gauge.
pub data Ballot is Json { proposal: Int? = none, version: Int? = none, gauges: List<Name> = [] }
  where gauges.size <= max_farms

pub data ProposalVotes is Json { proposal: Int, votes: Size }
pub data GaugeVotes is Json { farm: Name, votes: Size }

// What the meeting announces: the counts and the outcome, but not who voted for what.
pub data Minutes is Json {
  players: Size,
  proposal_votes: List<ProposalVotes>,
  gauge_votes: List<GaugeVotes>,
  adopted: Int?,
  gauges_bought: List<Name>,
}

pub spec fn votes_for_proposal(ballots: [Ballot], number: Int) -> Int {
  ballots.count(ballot => ballot.proposal == number)
}

pub spec fn votes_for_gauge(ballots: [Ballot], farm: Name) -> Int {
  ballots.count(ballot => ballot.gauges.has(farm))
}

// `sites` has the farms with no gauge yet. A player who doesn't vote counts as wanting no change.
pub fn decide(
  ballots: [Ballot],
  players: Size,
  proposals: [Proposal],
  sites: [Name],
  fund: Size,
) -> Minutes {
  // **The majority decides,** and nothing else does.
  claim if result.adopted is some(number) {
    proposals.any(it => it.number == number) and 2 * votes_for_proposal(ballots, number) > players
  }

  claim if result.adopted is none {
    every it in proposals { 2 * votes_for_proposal(ballots, it.number) <= players }
  }

  claim every farm in result.gauges_bought {
    sites.has(farm) and 2 * votes_for_gauge(ballots, farm) > players
  }

  claim gauge_cost * result.gauges_bought.size <= fund

  // A gauge with a majority is only passed over if the money went to others with as many votes.
  claim every farm in sites {
    if 2 * votes_for_gauge(ballots, farm) > players and not result.gauges_bought.has(farm) {
      gauge_cost * (result.gauges_bought.size + 1) > fund and every other in result.gauges_bought {
        votes_for_gauge(ballots, other) >= votes_for_gauge(ballots, farm)
      }
    }
  }

  claim if sites.all_distinct(it => it) { result.gauges_bought.all_distinct(it => it) }

  // The counts that are announced are the true ones.
  claim result.players == players
  claim result.proposal_votes.size == proposals.size and result.gauge_votes.size == sites.size
  claim every at, it in result.proposal_votes {
    it.proposal == proposals[at].number and it.votes == votes_for_proposal(ballots, it.proposal)
  }

  claim every at, it in result.gauge_votes {
    it.farm == sites[at] and it.votes == votes_for_gauge(ballots, it.farm)
  }

  proposal_votes = proposals.map(it => {
    ProposalVotes {
      proposal: it.number,
      votes: ballots.count(ballot => ballot.proposal == it.number),
    }
  })

  gauge_votes = sites.map(farm => {
    GaugeVotes { farm, votes: ballots.count(ballot => ballot.gauges.has(farm)) }
  })

  // If the fund can't pay for all that have a majority, the best supported come first.
  wanted = gauge_votes.filter(it => is_majority(it.votes, players)).sorted_by(it => -it.votes)
  Minutes {
    players,
    adopted: proposal_votes.first_where(it => is_majority(it.votes, players))?.proposal,
    gauges_bought: wanted.first_items(fund / gauge_cost).map(it => it.farm),
    proposal_votes,
    gauge_votes,
  }
}

fn is_majority(votes: Size, players: Size) -> Bool { 2 * votes > players }
