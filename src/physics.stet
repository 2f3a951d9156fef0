// What real paper can do, in the terms that Packet's claims use.
part of packet

spec fn is_within(layer: Layer, columns: Span, rows: Span, levels: Span) -> Bool {
  columns.has(layer.column.at) and rows.has(layer.row.at) and levels.has(layer.level)
}

// Two different squares never fill the same space.
spec fn are_apart(a: Layer, b: Layer) -> Bool {
  (a.column.home == b.column.home and a.row.home == b.row.home)
    or a.column.at != b.column.at
    or a.row.at != b.row.at
    or a.level != b.level
}

spec fn beside(layer: Layer, axis: Axis) -> Place {
  match axis {
    :across => layer.row
    :down => layer.column
  }
}

// Whether b comes just after a on the flat sheet, so that a joint of paper connects them.
spec fn are_joined(axis: Axis, a: Layer, b: Layer) -> Bool {
  b.along(axis).home == a.along(axis).home + 1 and beside(a, axis).home == beside(b, axis).home
}

// The lines where a square's edges now lie: the one that came first on the flat sheet, and the
// other.
spec fn first_edge(place: Place) -> Int {
  if place.is_reversed { place.at + 1 } else { place.at }
}

spec fn last_edge(place: Place) -> Int {
  if place.is_reversed { place.at } else { place.at + 1 }
}

// Squares that were joined still meet along the same edge, without a twist.
spec fn is_untorn(axis: Axis, a: Layer, b: Layer) -> Bool {
  not are_joined(axis, a, b)
    or (last_edge(a.along(axis)) == first_edge(b.along(axis))
      and beside(a, axis) == beside(b, axis))
}

// Orders the squares that touch one line by walking around it: down the pile on one side, and then
// up the pile on the other.
spec fn comes_before(axis: Axis, line: Int, a: Layer, b: Layer) -> Bool {
  if a.along(axis).at != b.along(axis).at { return a.along(axis).at < b.along(axis).at }
  if a.along(axis).at < line { a.level > b.level } else { a.level < b.level }
}

spec fn lies_between(axis: Axis, line: Int, a: Layer, b: Layer, c: Layer) -> Bool {
  comes_before(axis, line, a, c) != comes_before(axis, line, b, c)
}

// Whether the joint from a to b passes through the joint from c to d. They cross if they lie on the
// same edge of a cell, and just one of c and d is between a and b. Either may be flat or folded.
spec fn joints_cross(axis: Axis, a: Layer, b: Layer, c: Layer, d: Layer) -> Bool {
  line = last_edge(a.along(axis))
  are_joined(axis, a, b)
    and are_joined(axis, c, d)
    and (a.column.home != c.column.home or a.row.home != c.row.home)
    and last_edge(c.along(axis)) == line
    and beside(a, axis).at == beside(c, axis).at
    and lies_between(axis, line, a, b, c) != lies_between(axis, line, a, b, d)
}

// Guards the definition above against being too lax to matter. A strip of four squares can be piled
// in the order 0 1 2 3, but in the order 0 2 1 3 its first and last joints would cross.
pub proof fn interleaved_joints_cross(a: Layer, b: Layer, c: Layer, d: Layer) {
  require a.column == Place { home: 0, at: 0, is_reversed: false }
  require b.column == Place { home: 1, at: 0, is_reversed: true }
  require c.column == Place { home: 2, at: 0, is_reversed: false }
  require d.column == Place { home: 3, at: 0, is_reversed: true }
  require a.row == b.row and b.row == c.row and c.row == d.row
  claim if a.level > c.level > b.level > d.level { joints_cross(:across, a, b, c, d) }
  claim if a.level > b.level > c.level > d.level { not joints_cross(:across, a, b, c, d) }
}

// Whether a square is in the columns or rows that a fold names.
spec fn is_in_flap(packet: Packet, fold: Fold, layer: Layer) -> Bool {
  match fold.edge {
    :left => layer.column.at < packet.columns.start + fold.depth
    :right => layer.column.at >= packet.columns.end - fold.depth
    :top => layer.row.at < packet.rows.start + fold.depth
    :bottom => layer.row.at >= packet.rows.end - fold.depth
  }
}

// A fold does what its words say, and the flap needn't pass through paper on its way: it turns over
// as one block, and lands outside all the rest.
pub proof fn flap_swings_around_outside(before: Packet, fold: Fold, after: Packet) {
  require before.can_fold(fold), before.folded(fold) returns _, after == before.folded(fold)
  claim every square, a in before.layers {
    if is_in_flap(before, fold, a) {
      after.layers[square].shows_back() != a.shows_back()
    } else {
      after.layers[square] == a
    }
  }

  claim every i, a in before.layers, j, b in before.layers {
    if is_in_flap(before, fold, a) {
      is_now_higher = after.layers[i].level > after.layers[j].level
      is_now_higher
        == if is_in_flap(before, fold, b) { a.level < b.level } else { fold.way is :forward }
    }
  }
}
