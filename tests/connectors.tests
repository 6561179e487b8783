import snug { Connectors, Label, Layout, Outline, Point, Word }

import ./cases { Small }
import ./helpers { at }
import ./rooms { shape_of }

fn around_a_word(outline: Outline) -> Layout {
  label = Label { words: [Word { text: "yes", width: 30.0 }], space_width: 4.0, line_height: 15.0 }
  snug.fit(label, outline, :proportions(2, 1))
}

test "a diamond's connectors are at its tips" {
  layout = around_a_word(:diamond)
  (top, right, bottom, left) = (at(30.0, 0.0), at(60.0, 15.0), at(30.0, 30.0), at(0.0, 15.0))
  expect layout.connectors == Connectors { top, right, bottom, left }
  expect layout.border == :polygon(at(30.0, 15.0), [top, right, bottom, left])
  expect layout.border.connector_toward(at(60.0, 30.0)) == at(45.0, 22.5)
}

test "a right triangle has four different connectors" {
  expect around_a_word(:polygon([(0, 0), (1, 1), (0, 1)])).connectors == Connectors {
    top: at(20.0, 10.0),
    right: at(40.0, 20.0),
    bottom: at(20.0, 30.0),
    left: at(0.0, 20.0),
  }
}

test "a target may be inside or very far away, but has to give a direction" {
  layout = around_a_word(each(Outline.ellipse, Outline.diamond))
  center = layout.border.center()
  expect layout.border.connector_toward(at(center.x + 1e-9, center.y)) == layout.connectors.right
  expect layout.border.connector_toward(at(-1e308, center.y)) == layout.connectors.left
  expect layout.border.connector_toward(center) is none
  expect layout.border.connector_toward(at(0.0 / 0.0, 1.0)) is none
  expect layout.border.connector_toward(at(1.0, F64.infinity())) is none
}

test "connectors and corners are on the outline" (small: Small, right: i8, down: i8, seed: u32) {
  case = each(small.case(), small.case().with_least_size(seed))
  layout = case.layout() else return
  center = layout.border.center()
  expect case.overshoot(layout, center.x, center.y) < 0.0

  ends = layout.connectors
  expect ends.top.y < center.y < ends.bottom.y and ends.left.x < center.x < ends.right.x
  expect ends.top.x == center.x == ends.bottom.x and ends.left.y == center.y == ends.right.y
  var points: List<Point> = [ends.top, ends.right, ends.bottom, ends.left]
  if layout.border is :polygon(_, corners) { points.extend(corners) }

  if (right, down) != (0, 0) {
    (dx, dy) = (F64(right), F64(down))
    end = layout.border.connector_toward(at(center.x + dx, center.y + dy))
      else panic("it has a direction")
    expect ((end.y - center.y).atan2(end.x - center.x) - dy.atan2(dx)).abs() < 1e-9
    points.push(end)
  }

  for point in points { expect case.overshoot(layout, point.x, point.y).abs() < 1e-9 }
}

test "the border is the outline that was asked for, at the shape's size" (small: Small, seed: u32) {
  case = each(small.case(), small.case().with_least_size(seed))
  layout = case.layout() else return
  (width, height) = (F64(layout.width), F64(layout.height))
  if case.kind is :ellipse {
    expect layout.border == :ellipse(at(width / 2.0, height / 2.0), width / 2.0, height / 2.0)
    return
  }

  :polygon(_, corners) = layout.border else panic("a polygon's border is a polygon")
  asked = case.corners(layout.width, layout.height)
  expect corners.size == asked.size
  expect corners.size.any_below(turn => asked.size.all_below(i => {
    corner = corners[(i + turn) % corners.size]
    (corner.x - asked[i].0).hypot(corner.y - asked[i].1) < 1e-9
  }))
}

test "a polygon's center is that of its area" (small: Small) {
  case = small.case()
  if case.kind is :ellipse { return }
  layout = case.layout() else return
  shape = shape_of(case, layout.width, layout.height)

  // Between two corners' levels, a slice's ends move in straight lines, so Simpson's rule is exact.
  levels = shape.corners.map(corner => corner.1).sorted_by(y => y)
  var area = 0.0, sum_x = 0.0, sum_y = 0.0
  for i in 1..levels.size {
    (top, bottom) = (levels[i - 1], levels[i])
    for (y, weight) in [(top, 1.0), ((top + bottom) / 2.0, 4.0), (bottom, 1.0)] {
      slice = shape.slice(y)
      share = slice.width() * (bottom - top) * weight / 6.0
      area += share
      sum_x += share * (slice.left + slice.right) / 2.0
      sum_y += share * y
    }
  }

  center = layout.border.center()
  expect (center.x - sum_x / area).hypot(center.y - sum_y / area) < 1e-6
}
