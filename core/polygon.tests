test "corners may go either way, start anywhere, repeat and close the loop" {
  plain = Polygon([(1, 0), (2, 2), (0, 2)])
  expect Polygon([(-9, 5), (-1, 5), (-5, -5)]) == plain
  expect Polygon([(1, 0), (2, 2), (2, 2), (0, 2), (1, 0)]) == plain
}

expect Polygon([(0, 0), (1, 0), (2, 0), (1, 1)]).corners.size == 4

test "a polygon with no area is refused" {
  expect Polygon([]) fails :not_convex
  expect Polygon([(3, 3)]) fails :not_convex
  expect Polygon([(0, 0), (1, 1)]) fails :not_convex
  expect Polygon([(0, 0), (1, 1), (2, 2)]) fails :not_convex
}

test "a dent, a bow tie, a spike and a star are refused" {
  expect Polygon([(0, 0), (2, 1), (4, 0), (2, 4)]) fails :not_convex
  expect Polygon([(0, 0), (1, 1), (1, 0), (0, 1)]) fails :not_convex
  expect Polygon([(0, 0), (3, 0), (2, 0), (2, 2)]) fails :not_convex
  expect Polygon([(5, 0), (8, 10), (0, 4), (10, 4), (2, 10)]) fails :not_convex
}

test "corners may be a million apart and no more" {
  expect Polygon([(0, 0), (1_000_000, 0), (0, 1)]).width == 1_000_000
  expect Polygon([(0, 0), (1_000_001, 0), (0, 1)]) fails :too_large
  expect Polygon([(0, Int.min_value()), (1, 0), (0, Int.max_value())]) fails :too_large
}

test "a polygon may be widest at an end, at a corner or along parallel sides" {
  expect Polygon([(1, 0), (2, 2), (0, 2)]).widest == (1_000_000, 1_000_000)
  expect Polygon([(0, 0), (2, 0), (1, 2)]).widest == (0, 0)
  expect Polygon([(1, 0), (2, 1), (1, 4), (0, 1)]).widest == (250_000, 250_000)
  expect Polygon([(1, 0), (5, 0), (4, 1), (0, 1)]).widest == (0, 1_000_000)
}

type Small = Int where 0 <= it <= 4

test "no corner of an accepted polygon is outside any side" (points: [(Small, Small); 5]) {
  polygon = Polygon(points.map(((x, y)) => (Int(x), Int(y)))) catch :not_convex { return }
  for i, a in polygon.corners {
    b = polygon.corner_after(i)
    expect polygon.corners.all(c => (b.x - a.x) * (c.y - a.y) >= (b.y - a.y) * (c.x - a.x))
  }
}
