// Solves a sheet from its numbers alone, as a careful guest would.
import ./packet { Fold, Packet, fold_keeps_contacts }
import ./sheet { Sheet }

spec fn moves_columns(fold: Fold) -> Bool { fold.edge is :left | :right }

// A switch is a fold of columns that's followed by one of rows, or the other way around.
pub spec fn switches(folds: [Fold]) -> Int {
  claim result >= 0

  if folds.size < 2 { return 0 }
  Int(moves_columns(folds[0]) != moves_columns(folds[1])) + switches(folds[1..])
}

// The code's own count, which is kept apart from the definition that checks it.
pub fn count_switches(folds: [Fold]) -> Int {
  claim result == switches(folds)

  var count = 0
  for at, fold in folds {
    if folds.get(at + 1) is some(next) and next.edge.axis != fold.edge.axis { count += 1 }
  }

  count
}

// No sheet is solved without a switch.
pub proof fn every_solution_switches(sheet: Sheet, folds: [Fold]) {
  require sheet.is_solved_by(folds)
  claim switches(folds) >= 1

  if switches(folds) == 0 {
    only_strips_need_no_switch(sheet, Packet.flat(sheet.grid), folds)
  }
}

proof fn only_strips_need_no_switch(sheet: Sheet, packet: Packet, folds: [Fold]) {
  require sheet.is_finished_by(packet, folds), switches(folds) == 0
  claim if folds.size > 0 and moves_columns(folds[0]) {
    packet.rows.size() == 1
  } else {
    packet.columns.size() == 1
  }

  decreases folds.size

  if folds.first() is some(fold) {
    only_strips_need_no_switch(sheet, packet.folded(fold), folds[1..])
  }
}

// A person would sooner make few switches and few folds, and fold toward themselves.
fn awkwardness(folds: [Fold]) -> (Int, Int, Int) {
  (count_switches(folds), folds.size, folds.count(fold => fold.way == :behind))
}

// What "plainer" means, apart from the code that ranks the solutions.
spec fn is_plainer(a: [Fold], b: [Fold]) -> Bool {
  if switches(a) != switches(b) { return switches(a) < switches(b) }
  if a.size != b.size { return a.size < b.size }
  a.count(fold => fold.way is :behind) < b.count(fold => fold.way is :behind)
}

// Whether no solution is plainer than `key`. That's of all the folds that a person could make, and
// not just those that the search tries.
pub spec fn is_plainest(sheet: Sheet, key: [Fold]) -> Bool {
  every other: List<Fold> {
    if sheet.is_solved_by(other) { not is_plainer(other, key) }
  }
}

// Layers that touch are never parted again, so every pile has to count up or down in ones.
fn looks_right(sheet: Sheet, packet: Packet) -> Bool {
  // So the search loses no solution by giving up on a packet.
  claim every folds: List<Fold> {
    if sheet.is_finished_by(packet, folds) { result }
  }

  prove every folds: List<Fold> {
    if sheet.is_finished_by(packet, folds) { sheet.touches_in_sequence(packet) }
  } by {
    solvable_touches_in_sequence(sheet, packet, folds)
  }

  for pile in packet.piles() {
    for i in 1..pile.size {
      if (sheet.numbers[pile[i]] - sheet.numbers[pile[i - 1]]).abs() != 1 { return false }
    }
  }

  true
}

proof fn solvable_touches_in_sequence(sheet: Sheet, packet: Packet, folds: [Fold]) {
  require sheet.is_finished_by(packet, folds)
  claim sheet.touches_in_sequence(packet)
  decreases folds.size

  if folds.first() is some(fold) {
    solvable_touches_in_sequence(sheet, packet.folded(fold), folds[1..])
    fold_keeps_contacts(packet, fold)
  }
}

// Every way to finish `packet` in order.
fn solutions(sheet: Sheet, packet: Packet) -> List<List<Fold>> {
  claim every folds in result { sheet.is_finished_by(packet, folds) }
  claim every folds: List<Fold> {
    if sheet.is_finished_by(packet, folds) { result.has(folds) }
  }

  if sheet.is_in_order(packet) { return [[]] }

  var found = List<List<Fold>>()
  choices = packet.possible_folds()
  for tried, fold in choices {
    invariant every folds in found { sheet.is_finished_by(packet, folds) }
    invariant every folds: List<Fold> {
      if sheet.is_finished_by(packet, folds) {
        folds.size > 0 and if choices[..tried].has(folds[0]) { found.has(folds) }
      }
    }

    next = packet.folded(fold)
    prove every folds: List<Fold> {
      if sheet.is_finished_by(packet, folds) and folds[0] == fold {
        sheet.is_finished_by(next, folds[1..]) and folds == [fold] + folds[1..]
      }
    }

    if not looks_right(sheet, next) { continue }
    found.append(solutions(sheet, next).map(rest => [fold] + rest))
  }

  found
}

// The least awkward way to solve the sheet, or none if there's no way.
pub fn plainest_solution(sheet: Sheet) -> List<Fold>? {
  claim if result is some(key) { sheet.is_solved_by(key) and is_plainest(sheet, key) }
  claim if result is none {
    every folds: List<Fold> { not sheet.is_solved_by(folds) }
  }

  solutions(sheet, Packet.flat(sheet.grid)).min_by(folds => awkwardness(folds))
}
