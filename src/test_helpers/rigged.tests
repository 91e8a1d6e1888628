// Trees and lanes that are made to order.
import ../balance { Bough, Card, Fruit, Reach, Side }
import ../lane { Lane }
import ../ride { Move, Pick, Tree }

// Its three boughs are alike, so it doesn't matter which one is picked.
pub fn tree_of(reach: Reach = 0, red: Size = 0, golden: Size = 0, cart: Side? = none) -> Tree {
  Tree { boughs: [Bough { reach, fruit: Fruit { red, golden } }; 3], cart }
}

pub const pick_right: Move = :pick(Pick { bough: 0, basket: :right })

pub fn lane_of(trees: [Tree], deck: [Card]) -> Lane { Lane.new("Test Lane", trees, deck) }

pub fn short_lane(deck: [Card]) -> Lane { lane_of(List.filled(2, tree_of(red: 3)), deck) }

// Ten trees, whose every bough has as many apples as any in the orchard.
pub fn heavy_lane(deck: [Card]) -> Lane { lane_of(List.filled(10, tree_of(red: 5)), deck) }
