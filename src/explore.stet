// Tries every way to fold a grid into one pile.
import ./packet { Fold, Grid, Packet }
import ./sheet { Sheet }

// Every sheet that some folds solve, once each, and always in the same order. A seed picks from
// this list, so a change to its order would part printed sheets from their keys.
pub fn solvable_sheets(grid: Grid) -> List<Sheet> {
  claim every made in result { made.grid == grid }

  var found = Set<Sheet>()
  add_sheets(Packet.flat(grid), edit found)
  found.keys()
}

fn add_sheets(packet: Packet, edit found: Set<Sheet>) {
  claim every made in found { (old found).has(made) or made.grid == packet.grid }

  if packet.is_one_pile() {
    _ = found.add(sheet.numbered_by(packet))
    return
  }

  for fold in packet.possible_folds() {
    if not is_redundant(packet, fold) { add_sheets(packet.folded(fold), edit found) }
  }
}

// Any sheet that's solved with a fold in half from the right or the bottom is also solved with one
// from the opposite edge, though that may take more folds behind.
fn is_redundant(packet: Packet, fold: Fold) -> Bool {
  not fold.edge.is_start and 2 * fold.depth == packet.span(fold.edge.axis).size()
}
