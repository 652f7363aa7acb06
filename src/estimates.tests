import ./thinning { Rate }

fn evidence(source: Tube, as_of: Int, worn_out_on: Int?) -> Evidence {
  rate = Rate { loss: 0.1, days: 100 }
  trend = Trend { as_of: Day(as_of), wall: 2, lifetime: rate, recent: rate }
  Evidence { source, trend, worn_out_on: worn_out_on.map(day => Day(day)) }
}

// Takes the measured tubes of one row as (column, as_of, worn_out_on), and returns the column that
// each tube is judged by.
fn sources_in_row(length: Int, samples: [(Int, Int, Int?)]) -> List<Int> {
  layout = Layout { rows: [length] }
  measured = Map.of(samples, ((column, as_of, worn_out_on)) => {
    tube = Tube { row: 1, column }
    (tube, evidence(tube, as_of, worn_out_on))
  })

  judged = judge_tubes(layout, measured)
  layout.tubes().filter_map(tube => judged.get(tube).map(found => Int(found.source.column)))
}

test "an unmeasured tube takes the worst of the nearest measured ones" {
  expect sources_in_row(3, [(1, 10, 900), (3, 10, 500)]) == [1, 3, 3]
  expect sources_in_row(3, [(1, 10, 900), (3, 10, none)]) == [1, 1, 3]
  expect sources_in_row(8, [(1, 10, 500), (7, 10, 900)]) == [1, 1, 1, 1, 7, 7, 7, 7]
  expect sources_in_row(3, []).is_empty()
}

test "a neighbor overrules a tube's own readings only if it's newer and worse" {
  expect sources_in_row(2, [(1, 10, 900), (2, 20, 500)]) == [2, 2]
  expect sources_in_row(2, [(1, 10, 500), (2, 20, 900)]) == [1, 2]
  expect sources_in_row(2, [(1, 20, 900), (2, 20, 500)]) == [1, 2]
}

type Few = Int where 1 <= it <= 7

test "every unmeasured tube is as bad as the worst of its nearest samples" (
  first_row: Few,
  other_rows: [Few; 4],
  samples: List<(u8, u8)>,
) {
  var layout = Layout { rows: [first_row] }, measured = Map<Tube, Evidence>()
  for length in other_rows { layout.rows.push(length) }
  tubes = layout.tubes()
  for (at, life) in samples.first_items(5) {
    tube = tubes[Int(at) % tubes.size]
    measured[tube] = evidence(tube, 0, Int(life))
  }

  judged = judge_tubes(layout, measured)
  if measured.is_empty() { return }
  for tube in tubes {
    // Widen a circle around the tube until it has a sample in it.
    var circle = Set.of([tube])
    while not circle.any(near => measured.has(near)) {
      for near in circle.keys() { circle.extend(layout.neighbors(near)) }
    }

    expect judged.get(tube)?.worn_out_on
      == circle.filter_map(near => measured.get(near)?.worn_out_on).min()
  }
}
