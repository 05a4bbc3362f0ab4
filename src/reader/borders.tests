// Finds which of a page's fields share a border, by measuring their outlines.
import /src/paints { Neighbors }
import /src/reader { Patch }

// How far two outlines run along each other, in millimeters.
fn shared_length(a: Patch, b: Patch) -> F64 {
  var total = 0.0
  for i, (x, y) in a.corners {
    (next_x, next_y) = a.corners[(i + 1) % a.corners.size]
    (dx, dy) = (next_x - x, next_y - y)
    length = (dx * dx + dy * dy).sqrt()
    along = b.corners.map(((u, v)) => ((u - x) * dx + (v - y) * dy) / length)
    is_in_line = b.corners.map(((u, v)) => ((u - x) * dy - (v - y) * dx).abs() / length < 0.01)
    for j in 0..b.corners.size {
      k = (j + 1) % b.corners.size
      if not (is_in_line[j] and is_in_line[k]) { continue }
      total += max(0.0, min(length, max(along[j], along[k])) - max(0.0, min(along[j], along[k])))
    }
  }

  total / 10.0
}

// Fails the test if it meets a border that's too short to see.
pub fn neighbors(fields: [Patch]) -> Neighbors {
  var found = Neighbors.new(fields.size)
  for a in 0..fields.size {
    for b in 0..a {
      length = shared_length(fields[a], fields[b])
      if length < 0.001 { continue }
      expect length >= 5.0
      found.add_border(a, b)
    }
  }

  found
}
