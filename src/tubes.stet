// The route that shows the evidence behind an exchanger's deadlines, tube by tube.
import json { Json }
import server/http { Request }
import server/verbs { Verbs }
import ./days { Day }
import ./estimates { Evidence }
import ./layout { Tube }
import ./names { Name }
import ./outlook { survey }
import ./roles { Inspector }
import ./state { database, Exchanger }
import ./thinning { MillimetersPerYear, Wall }

pub fn add_routes(edit router: http.Router<Text>) {
  router.read("GET /exchangers/:tag/tubes", list)
}

// `estimated_from` is none if these are the tube's own readings.
data Condition {
  estimated_from: Tube?,
  measured_on: Day,
  wall_mm: Wall,
  lifetime_mm_per_year: MillimetersPerYear,
  recent_mm_per_year: MillimetersPerYear,
  governing_mm_per_year: MillimetersPerYear,
  worn_out_on: Day?,
}

Condition is Json { writes_null = true }

fn Condition.new(tube: Tube, evidence: Evidence) -> Condition {
  Evidence { source, trend, worn_out_on } = evidence
  Condition {
    estimated_from: if source != tube { source } else { none },
    measured_on: trend.as_of,
    wall_mm: trend.wall,
    lifetime_mm_per_year: trend.lifetime.per_year(),
    recent_mm_per_year: trend.recent.per_year(),
    governing_mm_per_year: trend.governing_rate().per_year(),
    worn_out_on,
  }
}

// `condition` is none until the bundle has a reading.
data TubeView { row: Int, column: Int, plugged_on: Day?, read_thicker: Bool, condition: Condition? }
TubeView is Json { writes_null = true }

data Tubes is Json { tubes: List<TubeView> }

fn list(_: Inspector, request: Request, tag: Name) -> Tubes {
  database.read(request, state => {
    Exchanger { bundle, limits, .. } = state.exchanger(tag)
    found = survey(bundle, limits, state.history(tag))
    tubes = bundle.layout().tubes().map(tube => TubeView {
      row: tube.row,
      column: tube.column,
      plugged_on: found.plugged.get(tube),
      read_thicker: found.read_thicker.has(tube),
      condition: found.judged.get(tube).map(evidence => Condition(tube, evidence)),
    })

    Tubes { tubes }
  })
}
