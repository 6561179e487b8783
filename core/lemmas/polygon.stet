part of polygon

spec fn has_sides_of(kept: [Corner], all: [Corner]) -> Bool {
  every i in 0..all.size { has_side(kept, all[i], all[after(i, all.size)]) }
}

// A side of no length doesn't count as missing.
spec fn has_side(corners: [Corner], from: Corner, to: Corner) -> Bool {
  from == to
    or any i in 0..corners.size { corners[i] == from and corners[after(i, corners.size)] == to }
}

spec fn has_step(corners: [Corner], from: Corner, to: Corner) -> Bool {
  from == to or any i in 1..corners.size { corners[i - 1] == from and corners[i] == to }
}

proof fn dedup_keeps_steps(all: [Corner]) {
  decreases all.size
  claim all.size == 0 or all.deduped()[0] == all[0]
  claim every i in 1..all.size { has_step(all.deduped(), all[i - 1], all[i]) }

  if all.size > 0 { dedup_keeps_steps(all[..all.size - 1]) }
}

proof fn reversing_turns_side(corners: [Corner], from: Corner, to: Corner) {
  require has_side(corners, from, to)
  claim has_side(corners.reversed(), to, from)
}

proof fn shape_traces(shape: Polygon, points: [(Int, Int)], all: [Corner], forward: [Corner]) {
  require box_around(points).width > 0, box_around(points).height > 0, all.size == points.size
  require every i, point in points { shape.is_at(box_around(points), all[i], point) }
  require has_sides_of(forward, all)
  require shape.corners == forward or shape.corners == forward.reversed()
  claim shape.traces(points)

  box = box_around(points)
  if shape.corners == forward {
    prove every i, point in points { shape.joins(box, point, points[after(i, points.size)]) }
  } else {
    prove every i, point in points { shape.joins(box, points[after(i, points.size)], point) } by {
      next = after(i, points.size)
      reversing_turns_side(forward, all[i], all[next])
    }
  }
}
