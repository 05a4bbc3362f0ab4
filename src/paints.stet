// The four paints, which fields are neighbors, and what makes a coloring right. A field is known
// here only by its index.

pub type Paint = red | yellow | green | blue

// Which fields share a border.
pub type Neighbors { pub readonly of: List<List<Size>> }
  // A field borders only other fields of the same farm, and each of those borders it too.
  claim every field, others in @of {
    every other in others {
      other < @of.size and other != field and @of[other].has(field)
    }
  }

// Starts with fields that have no borders between them.
pub fn Neighbors.new(field_count: Size) -> Neighbors {
  claim result.of.size == field_count
  claim every others in result.of { others.is_empty() }

  Neighbors { of: List.filled(field_count, List<Size>()) }
}

pub fn Neighbors.add_border(edit self, a: Size, b: Size) {
  require a < @of.size, b < @of.size, a != b
  claim @of.size == old @of.size
  claim every x in 0..@of.size {
    every y in 0..@of.size {
      @of[x].has(y) == ((old @of)[x].has(y) or (x == a and y == b) or (x == b and y == a))
    }
  }

  @of[a].push_unique(b)
  @of[b].push_unique(a)
}

// No two neighbors have the same paint. A field that's none hasn't been painted yet.
pub spec fn has_no_clash(neighbors: Neighbors, painted: [Paint?]) -> Bool {
  painted.size == neighbors.of.size and every field, others in neighbors.of {
    every other in others { painted[field] is none or painted[field] != painted[other] }
  }
}

// Returns true if a neighbor of the field already has this paint.
pub fn Neighbors.rules_out(self, painted: [Paint?], field: Size, paint: Paint) -> Bool {
  require painted.size == @of.size, field < @of.size
  claim result == any other in @of[field] { painted[other] == paint }

  @of[field].any(other => painted[other] == paint)
}

// Returns the paints that none of the field's neighbors has.
pub fn Neighbors.free_paints(self, painted: [Paint?], field: Size) -> List<Paint> {
  require painted.size == @of.size, field < @of.size
  claim every paint: Paint { result.has(paint) == not @rules_out(painted, field, paint) }

  Paint.all.filter(paint => not @rules_out(painted, field, paint))
}
