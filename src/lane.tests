import ./balance { Chance }
import ./orchard
import ./test_helpers/rigged { lane_of, tree_of }

fn attempt_at(deck: [Card]) -> Attempt {
  Attempt.new(lane_of(List.filled(deck.size, tree_of(reach: 1, red: 2)), deck))
}

test "cards come up in the lane's order, though the ride lists them sorted" {
  var attempt = attempt_at([1, -3, 0])
  expect attempt.ride.cards == [-3, 0, 1]
  attempt.play(:ride_on)
  attempt.play(:pick(Pick { bough: 0, basket: :left }))
  attempt.play(:ride_on)
  expect attempt.ride.drawn == [1, -3] and attempt.ride.cards == [0]
  expect attempt.ride.balance.lean == -3
}

test "the chance is what comes of riding on with each remaining card on top" (
  deck: [Card; 8],
  picks: [Pick; 7],
) {
  var attempt = attempt_at(deck)
  for pick in picks {
    attempt.play(:ride_on)
    if attempt.ride.is_over() { return }
    attempt.play(:pick(pick))

    used = attempt.ride.drawn.size
    var falls = 0
    for top in used..8 {
      var reordered = deck
      reordered.swap(used, top)
      var replay = attempt_at(reordered)
      for earlier in picks[..used] {
        replay.play(:ride_on)
        replay.play(:pick(earlier))
      }

      expect replay.ride == attempt.ride
      replay.play(:ride_on)
      if replay.ride.stage is :fallen { falls += 1 }
    }

    expect attempt.ride.chance_of_falling() == Chance { falls, out_of: 8 - used }
  }
}

// The chance of falling is only exact if, whatever the player has seen, each face-down card is as
// likely as any other to come next. The tests of that are here because only this module can read a
// deck. Their seeds are fixed, so they pass or fail the same way every time.
const sampled_games = 4000

fn sample_games() -> List<List<Lane>> {
  List.filled_by(sampled_games, seed => orchard.plant(u64(seed)))
}

// Something that varies from game to game. Each value is from -5 to 5.
data Series { name: Text, values: List<Int> }

// Returns a series for each place in this lane's deck.
fn cards_of(games: [List<Lane>], lane: Int) -> List<Series> {
  List.filled_by(16, place => Series {
    name: "card {place + 1} of lane {lane + 1}",
    values: games.map(lanes => Int(lanes[lane].deck[place])),
  })
}

// Returns a series for the reach of each of this lane's boughs, and one for its points.
fn boughs_of(games: [List<Lane>], lane: Int) -> List<Series> {
  var all = List<Series>()
  for tree in 0..orchard.trees_per_lane {
    for index in 0..3 {
      name = "bough {index + 1} of tree {tree + 1} of lane {lane + 1}"
      boughs = games.map(lanes => lanes[lane].trees[tree].boughs[index])
      all.push(Series { name: "the reach of {name}", values: boughs.map(each => Int(each.reach)) })
      all.push(Series {
        name: "the points of {name}",
        values: boughs.map(each => each.fruit.points()),
      })
    }
  }

  all
}

// Pearson's chi-squared test, on pairs of a count and what it should be on average. The limit is
// Laurent and Massart's, which an even shuffle exceeds less than once in ten million tries.
fn is_plausible(counts: [(Int, F64)]) -> Bool {
  var misfit = 0.0, freedom = -1.0
  for (seen, expected) in counts {
    if expected == 0.0 {
      if seen > 0 { return false }
    } else {
      misfit += (F64(seen) - expected).powi(2) / expected
      freedom += 1.0
    }
  }

  surprise = 10_000_000.0.ln()
  misfit < freedom + 2.0 * (freedom * surprise).sqrt() + 2.0 * surprise
}

// `share` gives the share of games that should have each pair of values.
fn pairs_fit(a: Series, b: Series, share: fn(Int, Int) -> F64) -> Bool {
  var seen = [[0; 11]; 11], counts = List<(Int, F64)>()
  for game, value in a.values { seen[value + 5][b.values[game] + 5] += 1 }
  for x in -5..=5 {
    for y in -5..=5 {
      counts.push((seen[x + 5][y + 5], F64(a.values.size) * share(x, y)))
    }
  }

  is_plausible(counts)
}

// Returns the share of these values that equal each number from -5 to 5.
fn shares(values: [Int]) -> List<F64> {
  var counts = List.filled(11, 0)
  for value in values { counts[value + 5] += 1 }
  counts.map(count => F64(count) / F64(values.size))
}

// Names each pair in which one series says something about the other.
fn give_aways(clues: [Series], cards: [Series]) -> List<Text> {
  var found = List<Text>()
  card_shares = cards.map(card => shares(card.values))
  for clue in clues {
    clue_shares = shares(clue.values)
    for at, card in cards {
      if not pairs_fit(clue, card, (x, y) => clue_shares[x + 5] * card_shares[at][y + 5]) {
        found.push("{clue.name} gives away {card.name}")
      }
    }
  }

  found
}

test "in every lane, every card is as likely as any other at every place" {
  games = sample_games()
  for lane in 0..5 {
    in_deck = shares(games[0][lane].deck.map(card => Int(card)))
    for place in cards_of(games, lane) {
      counts = List.filled_by(11, at => {
        (place.values.count(card => card == at - 5), F64(sampled_games) * in_deck[at])
      })

      expect is_plausible(counts)
    }
  }
}

// The share of even shuffles that have these two cards at any two given places.
fn share_with_both(deck: [Card], x: Int, y: Int) -> F64 {
  ways =
    deck.count(card => card == x) * (deck.count(card => card == y) - if x == y { 1 } else { 0 })
  F64(ways) / F64(deck.size * (deck.size - 1))
}

test "a drawn card says nothing of a later one, except that it's gone" {
  games = sample_games()
  for lane in 0..5 {
    (places, deck) = (cards_of(games, lane), games[0][lane].deck)
    for at, earlier in places {
      for later in places[at + 1..] {
        expect pairs_fit(earlier, later, (x, y) => share_with_both(deck, x, y))
      }
    }
  }
}

test "one lane's cards say nothing of another's" {
  games = sample_games()
  lanes = List.filled_by(5, lane => cards_of(games, lane))
  for lane in 1..5 {
    for earlier in lanes[..lane] { expect give_aways(earlier, lanes[lane]) == [] }
  }
}

test "a lane's trees say nothing of its cards" {
  games = sample_games()
  for lane in 0..5 {
    expect give_aways(boughs_of(games, lane), cards_of(games, lane)) == []
  }
}

test "one game's cards say nothing of the next seed's, which n plays under --seed" {
  games = sample_games()
  (before, after) = (games[..sampled_games - 1], games[1..])
  seen = List.filled_by(5, lane => cards_of(before, lane)).flat_map(cards => cards)
  for lane in 0..5 { expect give_aways(seen, cards_of(after, lane)) == [] }
}

// A lane has over 10^11 orders, so a repeat would mean that the shuffle reaches few of them.
test "no two games have a deck in the same order" {
  decks = sample_games().flat_map(lanes => lanes.map(lane => lane.deck))
  expect Set.of(decks).size == 5 * sampled_games
}

// Players keep seeds, so a change to the orchard mustn't draw its random numbers differently.
test "seeds give the trees and shuffles that they always have" {
  games = sample_games()
  var checksum = 0
  for lane in 0..5 {
    for series in boughs_of(games, lane) + cards_of(games, lane) {
      for value in series.values { checksum = checksum *% 31 +% value }
    }
  }

  expect checksum == -1248604558271490340
}

test "whatever the seed, carts stand at trees 2, 5 and 8, on alternate sides" (seed: u64) {
  carts =
    orchard.plant(seed).map(lane => { lane.trees.map(tree => tree.cart?.name else "-").join(" ") })

  (odd, even) = ("- left - - right - - left - -", "- right - - left - - right - -")
  expect carts == [odd, even, odd, even, odd]
}
