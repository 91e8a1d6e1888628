// The colors that the parts of the screen share. Nothing is told by color alone.
import extra/tui { Style }
import ./balance { Fruit }

pub const plain = Style {}
pub const faint = Style { dim: true }
pub const strong = Style { bold: true }
pub const safe = Style { color: :green }
pub const danger = Style { color: :red, bold: true }
pub const red_apple = Style { color: :red }
pub const gold = Style { color: :yellow, bold: true }
pub const cart = Style { color: :yellow }
pub const your_coat = Style { color: :cyan, bold: true }
pub const rivals_coat = Style { color: :magenta, bold: true }

pub fn for_fruit(fruit: Fruit) -> Style {
  if fruit.golden > 0 { gold } else { red_apple }
}
