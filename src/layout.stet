// Where a bundle's tubes are, and which are beside which.
import json { Json }

pub type Position = Int where 1 <= it <= 100

pub data Tube is Json { row: Position, column: Position }

// How many tubes each row has. Rows are centered on one another, as on a round tubesheet.
pub type Rows = List<Position> where 1 <= it.size <= 100, "must have 1 to 100 rows"

pub data Layout { rows: Rows }

pub fn Layout.tube_count(self) -> Int { @rows.sum() }

pub fn Layout.has(self, tube: Tube) -> Bool {
  tube.row <= @rows.size and tube.column <= @rows[tube.row - 1]
}

// Every tube, row by row.
pub fn Layout.tubes(self) -> List<Tube> {
  claim every tube: Tube { result.has(tube) == @has(tube) }
  claim every tube: Tube { result.count(each => each == tube) <= 1 }

  var tubes = List<Tube>()
  for at, length in @rows {
    for column in 1..length + 1 {
      invariant every tube: Tube {
        tubes.has(tube) == (@has(tube) and (tube.row, tube.column) < (at + 1, column))
      }

      tubes.push(Tube { row: at + 1, column })
    }
  }

  tubes
}

// Two tubes are beside each other if they're at most one row and one tube's pitch apart. That's
// eight neighbors where the rows line up, and six where they're staggered.
pub spec fn Layout.are_beside(self, a: Tube, b: Tube) -> Bool {
  a != b
    and @has(a)
    and @has(b)
    and -1 <= a.row - b.row <= 1
    and -2 <= @half_pitches_across(a) - @half_pitches_across(b) <= 2
}

// Whether it takes at most this many steps from neighbor to neighbor to get from `a` to `b`.
pub spec fn Layout.is_within(self, a: Tube, b: Tube, steps: Int) -> Bool {
  claim if result { steps >= 0 and @has(a) and @has(b) }
  decreases steps

  if steps <= 0 { return steps == 0 and a == b and @has(a) }
  @is_within(a, b, steps - 1)
    or any last: Tube { @is_within(a, last, steps - 1) and @are_beside(last, b) }
}

pub proof fn more_steps_reach_it(layout: Layout, a: Tube, b: Tube, fewer: Int, more: Int) {
  about layout.is_within(a, b, fewer), layout.is_within(a, b, more)
  claim if fewer <= more and layout.is_within(a, b, fewer) { layout.is_within(a, b, more) }
}

spec fn Layout.half_pitches_across(self, tube: Tube) -> Int {
  2 * tube.column - (@rows.get(tube.row - 1) else 0) - 1
}

pub fn Layout.neighbors(self, tube: Tube) -> List<Tube> {
  require @has(tube)
  claim every other: Tube { result.has(other) == @are_beside(tube, other) }

  var neighbors = List<Tube>()
  for row in max(tube.row - 1, 1)..min(tube.row + 1, @rows.size) + 1 {
    // Twice the column of this row that's in line with the tube, which may be between two.
    in_line = 2 * tube.column + @rows[row - 1] - @rows[tube.row - 1]
    first = max((in_line - 2).ceil_div(2), 1)
    last = min((in_line + 2).floor_div(2), @rows[row - 1])
    for column in first..last + 1 {
      invariant every other: Tube {
        neighbors.has(other)
          == (@are_beside(tube, other) and (other.row, other.column) < (row, column))
      }

      if (Tube { row, column }) != tube { neighbors.push(Tube { row, column }) }
    }
  }

  neighbors
}

// No layout has an island, so whatever spreads from a tube to its neighbors reaches every tube.
pub proof fn is_connected(layout: Layout, is_reached: fn(Tube) -> Bool, start: Tube) {
  require layout.has(start) and is_reached(start)
  require every a: Tube {
    every b: Tube {
      if layout.are_beside(a, b) { is_reached(a) == is_reached(b) }
    }
  }

  claim every tube: Tube {
    if layout.has(tube) { is_reached(tube) }
  }

  leads_to_first_tube(layout, is_reached, start)
  prove every tube: Tube {
    if layout.has(tube) { is_reached(tube) }
  } by {
    leads_to_first_tube(layout, is_reached, tube)
  }
}

// The way goes along the tube's row, and crosses to the row above in the middle of both.
proof fn leads_to_first_tube(layout: Layout, is_reached: fn(Tube) -> Bool, tube: Tube) {
  require layout.has(tube)
  require every a: Tube {
    every b: Tube {
      if layout.are_beside(a, b) { is_reached(a) == is_reached(b) }
    }
  }

  claim is_reached(tube) == is_reached(Tube { row: 1, column: 1 })
  decreases (tube.row, (tube.column - way_out(layout, tube.row)).abs())

  if tube.row == 1 and tube.column == 1 { return }
  column = way_out(layout, tube.row)
  next = if tube.column == column {
    Tube { row: tube.row - 1, column: (layout.rows[tube.row - 2] + 1) / 2 }
  } else {
    Tube { ..tube, column: tube.column + if tube.column < column { 1 } else { -1 } }
  }

  leads_to_first_tube(layout, is_reached, next)
}

// The column that the way leaves this row by, or ends at.
spec fn way_out(layout: Layout, row: Int) -> Int {
  if row == 1 { 1 } else { ((layout.rows.get(row - 1) else 0) + 1) / 2 }
}

test "a tube has eight neighbors in a square layout, six in a staggered one, and fewer at the edge" {
  expect Layout { rows: [3, 3, 3] }.neighbors(Tube { row: 2, column: 2 }).size == 8
  expect Layout { rows: [2, 3, 2] }.neighbors(Tube { row: 2, column: 2 }).size == 6
  expect Layout { rows: [1, 7] }.neighbors(Tube { row: 2, column: 1 })
    == [Tube { row: 2, column: 2 }]
  expect Layout { rows: [1, 7] }.neighbors(Tube { row: 1, column: 1 }).map(tube => tube.column)
    == [3, 4, 5]
}
