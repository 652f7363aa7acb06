// Only a sample of tubes is measured, so each tube is judged by the worst evidence near it.
part proofs/estimates

import ./days { Day, is_sooner }
import ./layout { Layout, Tube, is_connected }
import ./thinning { Trend }

// What the readings of one tube show.
pub data Evidence { source: Tube, trend: Trend, worn_out_on: Day? }

// Returns the evidence that each tube is judged by, which is empty if no tube was measured.
// A plugged tube's readings from its time in service count here too, since whatever ate it is still
// at work on its neighbors.
pub fn judge_tubes(layout: Layout, measured: Map<Tube, Evidence>) -> Map<Tube, Evidence> {
  claim every tube: Tube {
    if layout.has(tube) { is_cautious(layout, measured, tube, result.get(tube)) }
  }

  // One reading is enough to give every tube an estimate.
  claim every tube: Tube {
    result.has(tube) == (layout.has(tube) and any source, _ in measured { layout.has(source) })
  }

  // A measured tube is judged by its own readings, or by newer ones beside it.
  claim every tube, _ in measured {
    if layout.has(tube) { is_from_nearby(layout, measured, tube, result.get(tube)) }
  }

  // Any other is as bad as the worst of the measured tubes nearest to it, however far off they are.
  spec verdicts = judge_measured(layout, measured)
  claim every tube: Tube {
    every steps: Int {
      is_worst_of_nearest(layout, verdicts, tube, steps, result.get(tube))
    }
  }

  // So no estimate is kinder than the verdict on a measured tube that it could have come from.
  claim every tube: Tube {
    every steps: Int {
      every source, _ in measured {
        if layout.is_within(source, tube, steps)
            and not is_near(layout, measured, tube, steps - 1) {
          heeds(result.get(tube), result.get(source))
        }
      }
    }
  }

  proof first_steps(layout)
  spread_outward(layout, judge_measured(layout, measured))
}

// Estimates spread from these, so an old reading that's been overruled vouches for no other tube.
fn judge_measured(layout: Layout, measured: Map<Tube, Evidence>) -> Map<Tube, Evidence> {
  claim every tube: Tube {
    result.has(tube) == (layout.has(tube) and measured.has(tube))
  }

  claim every tube, _ in result { is_cautious(layout, measured, tube, result.get(tube)) }
  claim every tube, _ in result { is_from_nearby(layout, measured, tube, result.get(tube)) }

  var judged = Map<Tube, Evidence>()
  tubes = layout.tubes()
  for at, tube in tubes {
    invariant every done: Tube {
      judged.has(done) == (tubes[..at].has(done) and measured.has(done))
    }

    if measured.has(tube) { judged[tube] = worst_nearby(layout, measured, tube) }
  }

  judged
}

// A tube never outlasts its own readings, nor those of a neighbor that has been measured since.
spec fn is_cautious(
  layout: Layout,
  measured: Map<Tube, Evidence>,
  tube: Tube,
  judged: Evidence?,
) -> Bool {
  heeds(judged, measured.get(tube)) and every other: Tube {
    if layout.are_beside(tube, other) and is_newer(measured.get(other), measured.get(tube)) {
      heeds(judged, measured.get(other))
    }
  }
}

spec fn is_from_nearby(
  layout: Layout,
  measured: Map<Tube, Evidence>,
  tube: Tube,
  judged: Evidence?,
) -> Bool {
  judged == measured.get(tube) or any other: Tube {
    layout.are_beside(tube, other)
      and is_newer(measured.get(other), measured.get(tube))
      and judged == measured.get(other)
  }
}

// This says nothing unless `steps` is how far off the nearest measured tubes are.
spec fn is_worst_of_nearest(
  layout: Layout,
  measured: Map<Tube, Evidence>,
  tube: Tube,
  steps: Int,
  judged: Evidence?,
) -> Bool {
  if is_near(layout, measured, tube, steps) and not is_near(layout, measured, tube, steps - 1) {
    (any source, evidence in measured {
      layout.is_within(source, tube, steps) and judged == evidence
    })
      and every source, evidence in measured {
        if layout.is_within(source, tube, steps) { heeds(judged, evidence) }
      }
  }
}

spec fn is_near(layout: Layout, measured: Map<Tube, Evidence>, tube: Tube, steps: Int) -> Bool {
  any source, _ in measured { layout.is_within(source, tube, steps) }
}

spec fn heeds(judged: Evidence?, evidence: Evidence?) -> Bool {
  if evidence?.worn_out_on is some(limit) { judged?.worn_out_on is some(day) and day <= limit }
}

spec fn is_newer(a: Evidence?, b: Evidence?) -> Bool {
  a is some(newer) and if b is some(older) { newer.trend.as_of > older.trend.as_of }
}

// Returns the worst of a tube's own evidence and its neighbors'. A neighbor only counts if it was
// measured more recently, so a tube that's measured at every inspection speaks for itself.
fn worst_nearby(layout: Layout, measured: Map<Tube, Evidence>, tube: Tube) -> Evidence {
  require layout.has(tube) and measured.has(tube)
  claim is_cautious(layout, measured, tube, result)
  claim is_from_nearby(layout, measured, tube, result)

  own = measured[tube]
  var worst = own
  neighbors = layout.neighbors(tube)
  for at, neighbor in neighbors {
    invariant heeds(worst, own) and is_from_nearby(layout, measured, tube, worst)
    invariant every done in neighbors[..at] {
      if is_newer(measured.get(done), own) { heeds(worst, measured.get(done)) }
    }

    evidence = measured.get(neighbor) else continue
    if evidence.trend.as_of > own.trend.as_of { worst = worse_of(worst, evidence) }
  }

  worst
}

// Gives each tube that's left the worst evidence among the measured tubes nearest to it, by working
// outward a ring of neighbors at a time.
fn spread_outward(layout: Layout, measured: Map<Tube, Evidence>) -> Map<Tube, Evidence> {
  proved require every tube, _ in measured { layout.has(tube) }
  claim keeps(result, measured)
  claim is_finished(layout, measured, result)

  var judged = copy measured, ring = copy measured
  spec var steps = 0
  proof starts_settled(layout, measured)
  while not ring.is_empty() {
    invariant steps >= 0 and is_settled(layout, measured, judged, steps)
    invariant is_edge(layout, measured, judged, ring, steps)

    spec inner = judged
    spec last_ring = ring
    ring = next_ring(layout, ring, judged)
    for tube, evidence in ring {
      invariant every each: Tube {
        judged.get(each)
          == if ring.has(each) and not _rest.has(each) { ring.get(each) } else { inner.get(each) }
      }

      _ = judged.get_or_insert(tube, evidence)
    }

    proof settles_next_ring(layout, measured, inner, last_ring, judged, ring, steps)
    spec steps += 1
  }

  proof ends_finished(layout, measured, judged, ring, steps)
  judged
}

spec fn keeps(judged: Map<Tube, Evidence>, nearby: Map<Tube, Evidence>) -> Bool {
  every tube: Tube {
    if nearby.has(tube) { judged.get(tube) == nearby.get(tube) }
  }
}

fn next_ring(
  layout: Layout,
  ring: Map<Tube, Evidence>,
  judged: Map<Tube, Evidence>,
) -> Map<Tube, Evidence> {
  claim is_next_ring(layout, ring, judged, result)

  var next = Map<Tube, Evidence>()
  for tube, evidence in ring {
    invariant comes_from_ring(layout, ring, judged, next)
    invariant every done, found in ring {
      _rest.has(done) or has_spread(layout, done, found, judged, next)
    }

    spec so_far = next
    neighbors = layout.neighbors(tube)
    for at, neighbor in neighbors {
      invariant comes_from_ring(layout, ring, judged, next)
      invariant every done, found in so_far { next.has(done) and heeds(next.get(done), found) }
      invariant every done in neighbors[..at] {
        judged.has(done) or next.has(done) and heeds(next.get(done), evidence)
      }

      if not judged.has(neighbor) { next[neighbor] = worse_of(next.get(neighbor), evidence) }
    }
  }

  next
}

fn worse_of(so_far: Evidence?, other: Evidence) -> Evidence {
  worst = so_far else return other
  if is_sooner(other.worn_out_on, worst.worn_out_on) { other } else { worst }
}
