// Tries every way to fold a grid into one pile.
import ./packet { Grid, Packet }
import ./sheet { Sheet }

// Every sheet that some folds solve, once each, and always in the same order.
pub fn solvable_sheets(grid: Grid) -> List<Sheet> {
  var found = Set<Sheet>()
  add_sheets(Packet.flat(grid), edit found)
  found.keys()
}

fn add_sheets(packet: Packet, edit found: Set<Sheet>) {
  if packet.is_one_pile() { _ = found.add(sheet.numbered_by(packet)) }
  for fold in packet.possible_folds() { add_sheets(packet.folded(fold), edit found) }
}
