import ./helpers { dry_week }

fn adopted(votes: [Int], players: Size) -> Int? {
  proposals = [1, 2].map(number => Proposal { number, author: none, rotation: dry_week })
  decide(votes.map(number => Ballot { proposal: number }), players, proposals, [], 0).adopted
}

// Each word is one player's ballot, with a letter for each gauge that she wants.
fn bought(wishes: Str, fund: Size) -> List<Name> {
  ballots = wishes.split(' ').map(wish => Ballot { gauges: wish.char_list().map(c => "{c}") })
  sites: List<Name> = ["a", "b", "c"]
  decide(ballots, ballots.size, [], sites, fund).gauges_bought
}

test "a proposal needs more than half of the players, whether or not they vote" {
  expect adopted([2, 1, 2], 3) == 2 and adopted([1, 1], 3) == 1
  expect adopted([1, 1, 2, 2], 4) is none
  expect adopted([1, 1], 4) is none
  expect adopted([], 0) is none
}

test "a gauge needs a majority, and naming it twice is one vote" {
  expect bought("ab b c", 1_000) == ["b"]
  expect bought("aaa b c", 1_000).is_empty()
}

test "a short fund buys the best supported gauges, and then those listed first" {
  expect bought("abc abc c", 150) == ["c", "a", "b"]
  expect bought("abc abc c", 149) == ["c", "a"]
  expect bought("abc abc c", 49).is_empty()
}
