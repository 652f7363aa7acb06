// Only a sample of tubes is measured, so each tube is judged by the worst evidence near it.
import ./days { Day, is_sooner }
import ./layout { Layout, Tube }
import ./thinning { Trend }

// What the readings of one tube show.
pub data Evidence { source: Tube, trend: Trend, worn_out_on: Day? }

// Returns the evidence that each tube is judged by, which is empty if no tube was measured.
// Plugged tubes count here too, since whatever ate them is still at work on their neighbors.
pub fn judge_tubes(layout: Layout, measured: Map<Tube, Evidence>) -> Map<Tube, Evidence> {
  claim every tube: Tube {
    if layout.has(tube) { is_cautious(layout, measured, tube, result.get(tube)) }
  }

  var judged = Map<Tube, Evidence>()
  tubes = layout.tubes()
  for at, tube in tubes {
    invariant every done in tubes[..at] { is_cautious(layout, measured, done, judged.get(done)) }

    if worst_nearby(layout, measured, tube) is some(evidence) { judged[tube] = evidence }
  }

  spread_outward(layout, judged)
}

// A tube never outlasts its own readings, nor those of a neighbor that has been measured since.
spec fn is_cautious(
  layout: Layout,
  measured: Map<Tube, Evidence>,
  tube: Tube,
  judged: Evidence?,
) -> Bool {
  heeds(judged, measured.get(tube)) and every other: Tube {
    if layout.are_beside(tube, other) and is_newer(measured.get(other), measured.get(tube)) {
      heeds(judged, measured.get(other))
    }
  }
}

spec fn heeds(judged: Evidence?, evidence: Evidence?) -> Bool {
  if evidence?.worn_out_on is some(limit) { judged?.worn_out_on is some(day) and day <= limit }
}

spec fn is_newer(a: Evidence?, b: Evidence?) -> Bool {
  a is some(newer) and if b is some(older) { newer.trend.as_of > older.trend.as_of }
}

// Returns the worst of a tube's own evidence and its neighbors'. A neighbor only counts if it was
// measured more recently, so a tube that's measured at every inspection speaks for itself.
fn worst_nearby(layout: Layout, measured: Map<Tube, Evidence>, tube: Tube) -> Evidence? {
  require layout.has(tube)
  claim is_cautious(layout, measured, tube, result)

  own = measured.get(tube)
  var worst = own
  neighbors = layout.neighbors(tube)
  for at, neighbor in neighbors {
    invariant heeds(worst, own)
    invariant every done in neighbors[..at] {
      if is_newer(measured.get(done), own) { heeds(worst, measured.get(done)) }
    }

    evidence = measured.get(neighbor) else continue
    if own is some(mine) and mine.trend.as_of >= evidence.trend.as_of { continue }
    worst = worse_of(worst, evidence)
  }

  worst
}

// Gives each tube that's left the worst evidence among the measured tubes nearest to it, by working
// outward a ring of neighbors at a time.
fn spread_outward(layout: Layout, nearby: Map<Tube, Evidence>) -> Map<Tube, Evidence> {
  claim keeps(result, nearby)

  var judged = copy nearby, ring = copy nearby
  while not ring.is_empty() {
    invariant keeps(judged, nearby)

    ring = next_ring(layout, ring, judged)
    for tube, evidence in ring { _ = judged.get_or_insert(tube, evidence) }
  }

  judged
}

spec fn keeps(judged: Map<Tube, Evidence>, nearby: Map<Tube, Evidence>) -> Bool {
  every tube: Tube {
    if nearby.has(tube) { judged.get(tube) == nearby.get(tube) }
  }
}

fn next_ring(
  layout: Layout,
  ring: Map<Tube, Evidence>,
  judged: Map<Tube, Evidence>,
) -> Map<Tube, Evidence> {
  var next = Map<Tube, Evidence>()
  for tube, evidence in ring {
    for neighbor in layout.neighbors(tube) {
      if not judged.has(neighbor) { next[neighbor] = worse_of(next.get(neighbor), evidence) }
    }
  }

  next
}

fn worse_of(so_far: Evidence?, other: Evidence) -> Evidence {
  worst = so_far else return other
  if is_sooner(other.worn_out_on, worst.worn_out_on) { other } else { worst }
}
