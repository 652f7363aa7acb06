// Where a bundle's tubes are, and which are beside which.
import json { Json }

pub type Position = Int where 1 <= it <= 100

pub data Tube is Json { row: Position, column: Position }

// How many tubes each row has. Rows are centered on one another, as on a round tubesheet.
pub type Rows = List<Position> where 1 <= it.size <= 100, "must have 1 to 100 rows"

pub data Layout { rows: Rows }

pub fn Layout.tube_count(self) -> Int { @rows.sum() }

pub fn Layout.has(self, tube: Tube) -> Bool {
  tube.row <= @rows.size and tube.column <= @rows[tube.row - 1]
}

// Every tube, row by row.
pub fn Layout.tubes(self) -> List<Tube> {
  claim every tube: Tube { result.has(tube) == @has(tube) }

  var tubes = List<Tube>()
  for at, length in @rows {
    for column in 1..length + 1 {
      invariant every tube: Tube {
        tubes.has(tube) == (@has(tube) and (tube.row, tube.column) < (at + 1, column))
      }

      tubes.push(Tube { row: at + 1, column })
    }
  }

  tubes
}

// Two tubes are beside each other if they're at most one row and one tube's pitch apart. That's
// eight neighbors where the rows line up, and six where they're staggered.
pub spec fn Layout.are_beside(self, a: Tube, b: Tube) -> Bool {
  a != b
    and @has(a)
    and @has(b)
    and -1 <= a.row - b.row <= 1
    and -2 <= @half_pitches_across(a) - @half_pitches_across(b) <= 2
}

spec fn Layout.half_pitches_across(self, tube: Tube) -> Int {
  2 * tube.column - (@rows.get(tube.row - 1) else 0) - 1
}

pub fn Layout.neighbors(self, tube: Tube) -> List<Tube> {
  require @has(tube)
  claim every other: Tube { result.has(other) == @are_beside(tube, other) }

  var neighbors = List<Tube>()
  for row in max(tube.row - 1, 1)..min(tube.row + 1, @rows.size) + 1 {
    // Twice the column of this row that's in line with the tube, which may be between two.
    in_line = 2 * tube.column + @rows[row - 1] - @rows[tube.row - 1]
    first = max((in_line - 2).ceil_div(2), 1)
    last = min((in_line + 2).floor_div(2), @rows[row - 1])
    for column in first..last + 1 {
      invariant every other: Tube {
        neighbors.has(other)
          == (@are_beside(tube, other) and (other.row, other.column) < (row, column))
      }

      if (Tube { row, column }) != tube { neighbors.push(Tube { row, column }) }
    }
  }

  neighbors
}

test "a tube has eight neighbors in a square layout, six in a staggered one, and fewer at the edge" {
  expect Layout { rows: [3, 3, 3] }.neighbors(Tube { row: 2, column: 2 }).size == 8
  expect Layout { rows: [2, 3, 2] }.neighbors(Tube { row: 2, column: 2 }).size == 6
  expect Layout { rows: [1, 7] }.neighbors(Tube { row: 2, column: 1 })
    == [Tube { row: 2, column: 2 }]
  expect Layout { rows: [1, 7] }.neighbors(Tube { row: 1, column: 1 }).map(tube => tube.column)
    == [3, 4, 5]
}
