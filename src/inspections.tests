const left = Tube { row: 1, column: 1 }
const right = Tube { row: 1, column: 2 }

fn measuring(day: Int, walls: [Wall]) -> Inspection {
  readings = walls.map(wall_mm => Reading { row: 1, column: 1, wall_mm })
  Inspection { on: Day(day), readings, plugged: [] }
}

fn plugging(day: Int, plugged: [Tube]) -> Inspection {
  Inspection { on: Day(day), readings: [], plugged }
}

test "a shutdown's thinnest reading counts, in whatever order the reports come" {
  reports = [measuring(20, [1.7, 1.5, 1.6]), measuring(10, [1.9]), measuring(20, [1.8])]
  expect samples_by_tube(reports)[left]
    == [Sample { on: Day(10), wall: 1.9 }, Sample { on: Day(20), wall: 1.5 }]
}

test "a tube counts once, from the first time that it was plugged" {
  reports = [plugging(20, [left, right, left]), plugging(10, [left]), plugging(30, [left])]
  expect plugged_tubes(reports) == Map.of_pairs([(left, Day(10)), (right, Day(20))])
}
