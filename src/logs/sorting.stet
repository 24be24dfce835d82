// Puts one sensor's readings of one quantity in order of time.
import ../series { Point }

// A reading, and where it was written. `file` is the file's position on the command line.
pub data Entry { point: Point, file: Size, line: Int }

// Two entries that differ for the same time, in the order that they were read.
pub data Conflict { first: Entry, second: Entry }

// No entry's reading is missing from `points`, and none is made up.
pub spec fn has_just(points: [Point], entries: [Entry]) -> Bool {
  (every entry in entries { points.has(entry.point) }) and every point in points {
    any entry in entries { entry.point == point }
  }
}

pub spec fn have_conflict(entries: [Entry]) -> Bool {
  any a in entries {
    any b in entries { a.point.at == b.point.at and a.point.level != b.point.level }
  }
}

// Exports often overlap, so a reading that's repeated exactly is kept once.
pub fn distinct_points(entries: [Entry]) -> List<Point> {
  claim if succeeds { has_just(result, entries) }
  claim if succeeds {
    every i in 1..result.size { result[i - 1].at < result[i].at }
  }

  claim if fails { have_conflict(entries) }

  in_order = entries.sorted_by(entry => entry.point.at)
  var points = List<Point>()
  for i, entry in in_order {
    invariant every k in 0..i { points.has(in_order[k].point) }
    invariant if i == 0 { points.is_empty() } else { points.last() == in_order[i - 1].point }

    if i == 0 or in_order[i - 1].point.at < entry.point.at {
      points.push(entry.point)
    } else if in_order[i - 1].point != entry.point {
      fail Conflict { first: in_order[i - 1], second: entry }
    }
  }

  points
}
