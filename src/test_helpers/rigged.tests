// Trees and lanes that are made to order.
import ../balance { Bough, Card, Fruit, Reach, Side }
import ../lane { Lane }
import ../ride { Tree }

// Its three boughs are alike, so it doesn't matter which one is picked.
pub fn tree_of(reach: Reach = 0, red: Size = 0, golden: Size = 0, cart: Side? = none) -> Tree {
  Tree { boughs: [Bough { reach, fruit: Fruit { red, golden } }; 3], cart }
}

pub fn lane_of(trees: [Tree], deck: [Card]) -> Lane { Lane.new("Test Lane", trees, deck) }
