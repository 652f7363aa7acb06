// What inspectors find, gathered tube by tube.
import json { Json }
import ./days { Day }
import ./layout { Position, Tube }
import ./thinning { Sample, Wall }

pub data Reading is Json { row: Position, column: Position, wall_mm: Wall }

pub fn Reading.tube(self) -> Tube { Tube { row: @row, column: @column } }

// `on` is the first day of the shutdown, when the tubes stopped thinning. If readings had their own
// days, a gauge's noise between Monday and Tuesday would look like a very fast rate.
pub data Inspection { on: Day, readings: List<Reading>, plugged: List<Tube> }

pub fn Inspection.size(self) -> Int { @readings.size + @plugged.size }

// Returns each measured tube's thinnest reading at each shutdown, oldest first.
pub fn samples_by_tube(inspections: [Inspection]) -> Map<Tube, List<Sample>> {
  var by_tube = Map<Tube, List<Sample>>()
  for inspection in inspections.sorted_by(each => each.on) {
    for reading in inspection.readings {
      edit samples = by_tube.get_or_insert(reading.tube(), [])
      if edit samples.last() is some(latest) and latest.on == inspection.on {
        latest.wall = min(latest.wall, reading.wall_mm)
      } else {
        samples.push(Sample { on: inspection.on, wall: reading.wall_mm })
      }
    }
  }

  by_tube
}

// Returns the day that each plugged tube was first reported.
pub fn plugged_tubes(inspections: [Inspection]) -> Map<Tube, Day> {
  // A Map has each key once, so its size counts each plugged tube exactly once.
  claim every tube: Tube {
    result.has(tube) == any inspection in inspections { inspection.plugged.has(tube) }
  }

  var plugged = Map<Tube, Day>()
  for inspection in inspections {
    for tube in inspection.plugged {
      plugged[tube] = min(plugged.get(tube) else inspection.on, inspection.on)
    }
  }

  plugged
}
