// Puts a fold into words. A key and its hints share them, so that they always agree.
import ./packet { Fold }

pub fn instruction(fold: Fold) -> Text {
  strip = match fold.edge.axis {
    :across => "column"
    :down => "row"
  }

  flap = if fold.depth == 1 { "{strip}" } else { "{fold.depth} {strip}s" }
  "Fold the {fold.edge.name} {flap} {fold.way.name}."
}
