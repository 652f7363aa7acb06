// The tube is 2 mm thick on day 0, and is read every 1,000 days.
fn after(walls: [Wall]) -> Trend {
  readings = List.filled_by(walls.size, i => Sample { on: Day(1_000 * (i + 1)), wall: walls[i] })
  trend_of(Sample { on: Day(0), wall: 2 }, readings)
}

test "one reading gives one rate" {
  expect after([1.8]).recent == Rate { loss: 0.2, days: 1_000 }
  expect after([1.8]).worn_out_on(1) == Day(5_000)
}

test "the recent rate governs when thinning speeds up, and the lifetime rate when it slows" {
  expect after([1.9, 1.5]).governing_rate() == Rate { loss: 0.4, days: 1_000 }
  expect after([1.9, 1.5]).worn_out_on(1) == Day(3_250)
  expect after([1.6, 1.5]).governing_rate() == Rate { loss: 0.5, days: 2_000 }
  expect after([1.6, 1.5]).worn_out_on(1) == Day(4_000)
}

test "a thicker reading is the same as no change, then and later" {
  expect after([1.5, 1.9]) == after([1.5, 1.5])
  expect after([1.5, 1.9, 1.6]) == after([1.5, 1.5, 1.5])
  expect after([1.5, 1.9, 1.2]) == after([1.5, 1.5, 1.2])
}

test "a tube that was made thicker than nominal shows its loss, and gets no extra life" {
  expect after([2.3]).wall == 2 and after([2.3]).worn_out_on(1) is none
  expect after([2.3, 2.1]).worn_out_on(1) == Day(7_000)
}

test "a life is rounded down, and is over once the wall is at the minimum" {
  expect after([1.7]).worn_out_on(1) == Day(3_333)
  expect after([1]).worn_out_on(1) == Day(1_000) and after([0]).worn_out_on(1) == Day(1_000)
}

test "a life that runs past the year 9999 has no end" {
  slow = trend_of(Sample { on: Day(0), wall: 100 }, [Sample { on: Day(20_000), wall: 99.999 }])
  expect slow.worn_out_on(1) is none
}

expect Rate { loss: 0.4, days: 1_461 }.per_year() == 0.1
expect Rate { loss: 0.001, days: 36_500 }.per_year() == 0.0001
