// A convex polygon on a grid of its own, before it's stretched to any size.

part lemmas/polygon

// A side's equation multiplies two grid lengths by a shape's size, and that has to fit in an Int.
pub const max_extent = 1_000_000

pub type Coordinate = Int where 0 <= it <= max_extent
pub type Extent = Int where 1 <= it <= max_extent
pub data Corner { x: Coordinate, y: Coordinate }

// The corners go clockwise, with y pointing down, and touch all four sides of the grid.
pub type Polygon {
  pub readonly corners: List<Corner>,
  pub readonly width: Extent,
  pub readonly height: Extent,
  pub readonly widest: (Coordinate, Coordinate),  // The first and last y at which it's widest.
}
  claim has_no_repeats(@corners)

pub type Flaw = not_convex | too_large

// The points may go either way round, repeat the one before, or lie along a side.
pub fn Polygon.new(points: [(Int, Int)]) -> Polygon fails Flaw {
  claim if succeeds { result.traces(points) }

  (xs, width) = spread(points.map(point => point.0))
  (ys, height) = spread(points.map(point => point.1))
  all = List.filled_by(points.size, i => Corner { x: xs[i], y: ys[i] })
  var corners = without_repeats(all)
  spec forward = corners
  if not is_clockwise_and_convex(corners) { corners.reverse() }
  if not is_clockwise_and_convex(corners) { fail :not_convex }
  first_widest = height.partition_point(y => widening_below(corners, y) > 0)
  last_widest = height.partition_point(y => widening_below(corners, y) >= 0)
  shape = Polygon { corners, width, height, widest: (first_widest, last_widest) }
  proof shape_traces(shape, points, all, forward)
  shape
}

fn without_repeats(all: [Corner]) -> List<Corner> {
  claim has_sides_of(result, all) and has_no_repeats(result)

  var corners = copy all
  corners.dedup()
  proof dedup_keeps_steps(all)
  spec deduped = corners
  prove has_sides_of(deduped, all)
  if corners.first() == corners.last() { _ = corners.pop() }
  prove every i in 0..all.size { has_side(corners, all[i], all[after(i, all.size)]) }

  corners
}

// Moves coordinates to start at 0, and enlarges them as far as the grid allows, so that rounding a
// side's length up wastes next to nothing. Also returns the largest.
fn spread(values: [Int]) -> (List<Coordinate>, Extent) fails Flaw {
  claim if succeeds {
    extent(values) > 0 and result.0.size == values.size and every i, value in values {
      result.0[i] * extent(values) == (value - minimum(values)) * result.1
    }
  }

  low = values.min() else fail :not_convex
  high = values.max() else fail :not_convex
  if low == high { fail :not_convex }
  if i128(high) - low > max_extent { fail :too_large }
  factor = max_extent / (high - low)
  (values.map(value => Coordinate((value - low) * factor)), (high - low) * factor)
}

fn is_clockwise_and_convex(corners: [Corner]) -> Bool {
  var laps = 0
  for i, a in corners {
    b = corners[(i + 1) % corners.size]
    c = corners[(i + 2) % corners.size]
    turn = (b.x - a.x) * (c.y - b.y) - (b.y - a.y) * (c.x - b.x)
    onward = (b.x - a.x) * (c.x - b.x) + (b.y - a.y) * (c.y - b.y)
    if turn < 0 or (turn == 0 and onward < 0) { return false }
    if b.y <= a.y and c.y > b.y { laps += 1 }
  }

  // A five-pointed star always turns the same way too, but it goes round twice.
  laps == 1
}

// This is positive if the polygon gets wider just below y, and negative if it gets narrower.
fn widening_below(corners: [Corner], y: Int) -> Int {
  var right = (0, 0), left = (0, 0)
  for i, a in corners {
    b = corners[(i + 1) % corners.size]
    if a.y <= y < b.y { right = (b.x - a.x, b.y - a.y) }
    if b.y <= y < a.y { left = (a.x - b.x, a.y - b.y) }
  }

  right.0 * left.1 - left.0 * right.1
}

// Returns the corner at the other end of the side that starts at this one.
pub fn Polygon.corner_after(self, at: Size) -> Corner {
  require at < @corners.size

  @corners[if at + 1 < @corners.size { at + 1 } else { 0 }]
}

// The polygon has each side of the loop through these points, and they all go the same way round.
pub spec fn Polygon.traces(self, points: [(Int, Int)]) -> Bool {
  box = box_around(points)
  box.width > 0
    and box.height > 0
    and ((every i, point in points { @joins(box, point, points[after(i, points.size)]) })
      or every i, point in points { @joins(box, points[after(i, points.size)], point) })
}

pub spec fn Polygon.joins(self, box: Bounds, from: (Int, Int), to: (Int, Int)) -> Bool {
  from == to or any i, corner in @corners {
    @is_at(box, corner, from) and @is_at(box, @corners[after(i, @corners.size)], to)
  }
}

// The corner is as far across and down the polygon's grid as the point is in its box.
pub spec fn Polygon.is_at(self, box: Bounds, corner: Corner, point: (Int, Int)) -> Bool {
  corner.x * box.width == (point.0 - box.left) * @width
    and corner.y * box.height == (point.1 - box.top) * @height
}

pub spec data Bounds { left: Int, top: Int, width: Int, height: Int }

pub spec fn box_around(points: [(Int, Int)]) -> Bounds {
  xs = points.map(point => point.0)
  ys = points.map(point => point.1)
  Bounds { left: minimum(xs), top: minimum(ys), width: extent(xs), height: extent(ys) }
}

spec fn extent(values: [Int]) -> Int { maximum(values) - minimum(values) }

pub spec fn minimum(values: [Int]) -> Int {
  claim values.size == 0 or values.has(result)
  claim every value in values { result <= value }

  last = values.last() else return 0
  if values.size == 1 { last } else { min(minimum(values[..values.size - 1]), last) }
}

pub spec fn maximum(values: [Int]) -> Int {
  claim values.size == 0 or values.has(result)
  claim every value in values { value <= result }

  last = values.last() else return 0
  if values.size == 1 { last } else { max(maximum(values[..values.size - 1]), last) }
}

pub spec fn after(at: Int, count: Int) -> Int {
  if at + 1 < count { at + 1 } else { 0 }
}

// No side has a length of 0.
spec fn has_no_repeats(corners: [Corner]) -> Bool {
  every i, corner in corners { corner != corners[after(i, corners.size)] }
}
