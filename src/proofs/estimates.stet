// Why working outward a ring at a time gives each tube the worst of its nearest measured ones.
part of estimates

// The tubes within `steps` of a measured one have their final evidence, and no other has any.
spec fn is_settled(
  layout: Layout,
  measured: Map<Tube, Evidence>,
  judged: Map<Tube, Evidence>,
  steps: Int,
) -> Bool {
  every tube: Tube {
    judged.has(tube) == is_near(layout, measured, tube, steps) and every fewer in 0..=steps {
      is_worst_of_nearest(layout, measured, tube, fewer, judged.get(tube))
    }
  }
}

// The ring is a part of what's judged, and has all the tubes that took the last step to reach.
spec fn is_edge(
  layout: Layout,
  measured: Map<Tube, Evidence>,
  judged: Map<Tube, Evidence>,
  ring: Map<Tube, Evidence>,
  steps: Int,
) -> Bool {
  keeps(judged, ring) and every tube: Tube {
    if judged.has(tube) { ring.has(tube) or is_near(layout, measured, tube, steps - 1) }
  }
}

spec fn is_next_ring(
  layout: Layout,
  ring: Map<Tube, Evidence>,
  judged: Map<Tube, Evidence>,
  next: Map<Tube, Evidence>,
) -> Bool {
  comes_from_ring(layout, ring, judged, next)
    and every tube, evidence in ring { has_spread(layout, tube, evidence, judged, next) }
}

spec fn comes_from_ring(
  layout: Layout,
  ring: Map<Tube, Evidence>,
  judged: Map<Tube, Evidence>,
  next: Map<Tube, Evidence>,
) -> Bool {
  every tube, evidence in next {
    not judged.has(tube) and any other: Tube {
      layout.are_beside(other, tube) and ring.get(other) == evidence
    }
  }
}

spec fn has_spread(
  layout: Layout,
  tube: Tube,
  evidence: Evidence,
  judged: Map<Tube, Evidence>,
  next: Map<Tube, Evidence>,
) -> Bool {
  every other: Tube {
    if layout.are_beside(tube, other) and not judged.has(other) {
      next.has(other) and heeds(next.get(other), evidence)
    }
  }
}

spec fn is_finished(
  layout: Layout,
  measured: Map<Tube, Evidence>,
  judged: Map<Tube, Evidence>,
) -> Bool {
  every tube: Tube {
    judged.has(tube) == (layout.has(tube) and any source, _ in measured { layout.has(source) })
      and every steps: Int {
        is_worst_of_nearest(layout, measured, tube, steps, judged.get(tube))
      }
  }
}

proof fn starts_settled(layout: Layout, measured: Map<Tube, Evidence>) {
  require every tube, _ in measured { layout.has(tube) }

  claim is_settled(layout, measured, measured, 0)
}

proof fn first_steps(layout: Layout) {
  claim every a: Tube {
    every b: Tube { layout.is_within(a, b, 0) == (a == b and layout.has(a)) }
  }

  claim every a: Tube {
    every b: Tube {
      layout.is_within(a, b, 1) == (a == b and layout.has(a) or layout.are_beside(b, a))
    }
  }
}

proof fn settles_next_ring(
  layout: Layout,
  measured: Map<Tube, Evidence>,
  inner: Map<Tube, Evidence>,
  ring: Map<Tube, Evidence>,
  judged: Map<Tube, Evidence>,
  next: Map<Tube, Evidence>,
  steps: Int,
) {
  require steps >= 0 and is_settled(layout, measured, inner, steps)
  require is_edge(layout, measured, inner, ring, steps) and is_next_ring(layout, ring, inner, next)
  require every tube: Tube {
    judged.get(tube) == if next.has(tube) { next.get(tube) } else { inner.get(tube) }
  }

  claim is_settled(layout, measured, judged, steps + 1)
  claim is_edge(layout, measured, judged, next, steps + 1)

  prove every a: Tube {
    every b: Tube {
      if layout.are_beside(a, b) and is_near(layout, measured, a, steps - 1) { inner.has(b) }
    }
  } by {
    prove is_near(layout, measured, b, steps)
  }

  prove every tube: Tube {
    judged.has(tube) == is_near(layout, measured, tube, steps + 1)
  }

  prove every tube: Tube {
    is_worst_of_nearest(layout, measured, tube, steps + 1, judged.get(tube))
  } by {
    if next.has(tube) {
      takes_worst_of_ring(layout, measured, inner, ring, next, steps, tube)
    }
  }

  prove every tube: Tube {
    every fewer in 0..=steps {
      is_worst_of_nearest(layout, measured, tube, fewer, judged.get(tube))
    }
  }
}

// A shortest way from a measured tube to one in the next ring goes through this ring.
proof fn takes_worst_of_ring(
  layout: Layout,
  measured: Map<Tube, Evidence>,
  inner: Map<Tube, Evidence>,
  ring: Map<Tube, Evidence>,
  next: Map<Tube, Evidence>,
  steps: Int,
  tube: Tube,
) {
  require steps >= 0 and is_settled(layout, measured, inner, steps) and next.has(tube)
  require is_edge(layout, measured, inner, ring, steps) and is_next_ring(layout, ring, inner, next)

  claim is_worst_of_nearest(layout, measured, tube, steps + 1, next.get(tube))

  prove every last: Tube {
    if layout.are_beside(last, tube) { not is_near(layout, measured, last, steps - 1) }
  }

  // Every way here from a nearest source comes through the ring, which has heeded that source.
  prove every last: Tube {
    if layout.are_beside(last, tube) and is_near(layout, measured, last, steps) {
      ring.has(last)
        and is_worst_of_nearest(layout, measured, last, steps, ring.get(last))
        and heeds(next.get(tube), ring.get(last))
    }
  }

  prove every last: Tube {
    if layout.are_beside(last, tube) and ring.has(last) {
      any source, evidence in measured {
        layout.is_within(source, tube, steps + 1) and ring.get(last) == evidence
      }
    }
  }
}

proof fn ends_finished(
  layout: Layout,
  measured: Map<Tube, Evidence>,
  judged: Map<Tube, Evidence>,
  ring: Map<Tube, Evidence>,
  steps: Int,
) {
  require steps >= 0 and is_settled(layout, measured, judged, steps)
  require ring.is_empty() and is_edge(layout, measured, judged, ring, steps)

  claim is_finished(layout, measured, judged)

  // With the ring empty, no judged tube has a neighbor that isn't.
  prove every a: Tube {
    every b: Tube {
      if layout.are_beside(a, b) and judged.has(a) { judged.has(b) }
    }
  }

  prove every source, _ in measured {
    if layout.has(source) {
      every tube: Tube {
        if layout.has(tube) { judged.has(tube) }
      }
    }
  } by {
    prove layout.is_within(source, source, 0)
    is_connected(layout, each => judged.has(each), source)
  }
}
