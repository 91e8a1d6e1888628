// Lays out the lanes of a game from a seed.
import random { Rng }
import ./balance { Bough, Card, Fruit, Reach, Side }
import ./lane { Lane }
import ./ride { Tree, boughs_per_tree }

pub const trees_per_lane = 10
const trees_without_gold = 3

data Road { name: Text, cards: List<Card> }

// Every road has a 5 each way, so that at first only a perfect balance is safe.
const roads: List<Road> = [
  Road { name: "Pippin Walk", cards: [-5, -4, -3, -2, -2, -1, -1, 0, 0, 1, 1, 2, 2, 3, 4, 5] },
  Road { name: "Ditchside", cards: [-5, -5, -4, -4, -3, -3, -2, -2, -1, -1, 0, 1, 2, 3, 4, 5] },
  Road { name: "Russet Row", cards: [-5, -4, -3, -3, -2, -2, -1, 0, 0, 1, 2, 2, 3, 3, 4, 5] },
  Road { name: "Windmill Bank", cards: [-5, -4, -3, -2, -1, 0, 1, 1, 2, 2, 3, 3, 4, 4, 5, 5] },
  Road { name: "Cider Cobbles", cards: [-5, -5, -4, -3, -3, -2, -2, -1, 1, 2, 2, 3, 3, 4, 5, 5] },
]

// Lanes and trees are counted from 1 here, as they are on the screen.
table cart_at(lane: Int, tree: Int) -> Side? {
  1 or 3 or 5 | 2 or 8 => :left
  1 or 3 or 5 | 5      => :right
  2 or 4      | 2 or 8 => :right
  2 or 4      | 5      => :left
  _           | _      => none
}

pub fn plant(seed: u64) -> List<Lane> {
  var rng = random.new(seed), lanes = List<Lane>()
  for index, road in roads {
    trees = List.filled_by(trees_per_lane, position => Tree {
      boughs: grow_boughs(edit rng, position),
      cart: cart_at(lane: index + 1, tree: position + 1),
    })

    var deck = copy road.cards
    rng.shuffle(edit deck)
    lanes.push(Lane.new(road.name, trees, deck))
  }

  lanes
}

// A tree's boughs run from the top down. The higher ones bear more and are a longer reach, and
// trees bear more the further down the lane they are, to tempt the rider on.
fn grow_boughs(edit rng: Rng, position: Int) -> [Bough; boughs_per_tree] {
  side = rng.between(0, 1) * 2 - 1
  middle_apples = 2 + extra_apple(edit rng, position)
  is_golden = position >= trees_without_gold and rng.below(10) < 3
  top = if is_golden {
    Bough { reach: Reach(side * rng.between(3, 4)), fruit: Fruit { golden: 1 } }
  } else {
    red_bough(side * rng.between(2, 3), middle_apples + 1 + extra_apple(edit rng, position))
  }

  [top, red_bough(-side * rng.between(1, 2), middle_apples), red_bough(rng.between(-1, 1), 1)]
}

fn extra_apple(edit rng: Rng, position: Int) -> Int {
  if rng.below(trees_per_lane) < position { 1 } else { 0 }
}

fn red_bough(reach: Int, apples: Int) -> Bough {
  Bough { reach: Reach(reach), fruit: Fruit { red: Size(apples) } }
}
