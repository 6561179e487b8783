import snug { Connectors, Label, Layout, Outline, Point, Word }

import ./cases { Small }

fn around_a_word(outline: Outline) -> Layout {
  label = Label { words: [Word { text: "yes", width: 30.0 }], space_width: 4.0, line_height: 15.0 }
  snug.fit(label, outline, :proportions(2, 1))
}

fn at(x: F64, y: F64) -> Point { Point { x, y } }

test "a diamond's connectors are at its tips" {
  layout = around_a_word(:diamond)
  (top, right, bottom, left) = (at(30.0, 0.0), at(60.0, 15.0), at(30.0, 30.0), at(0.0, 15.0))
  expect layout.connectors == Connectors { top, right, bottom, left }
  expect layout.border == :polygon(at(30.0, 15.0), [top, right, bottom, left])
  expect layout.border.connector_toward(at(60.0, 30.0)) == at(45.0, 22.5)
}

test "a right triangle has four different connectors" {
  expect around_a_word(:polygon([(0, 0), (1, 1), (0, 1)])).connectors == Connectors {
    top: at(20.0, 10.0),
    right: at(40.0, 20.0),
    bottom: at(20.0, 30.0),
    left: at(0.0, 20.0),
  }
}

test "a target may be inside or very far away, but has to give a direction" {
  layout = around_a_word(each(Outline.ellipse, Outline.diamond))
  center = layout.border.center()
  expect layout.border.connector_toward(at(center.x + 1e-9, center.y)) == layout.connectors.right
  expect layout.border.connector_toward(at(-1e308, center.y)) == layout.connectors.left
  expect layout.border.connector_toward(center) is none
  expect layout.border.connector_toward(at(0.0 / 0.0, 1.0)) is none
  expect layout.border.connector_toward(at(1.0, F64.infinity())) is none
}

test "connectors and corners are on the outline" (small: Small, right: i8, down: i8) {
  case = small.case()
  layout = case.layout() else return
  center = layout.border.center()
  expect case.overshoot(layout, center.x, center.y) < 0.0

  ends = layout.connectors
  expect ends.top.y < center.y < ends.bottom.y and ends.left.x < center.x < ends.right.x
  var points: List<Point> = [ends.top, ends.right, ends.bottom, ends.left]
  if layout.border is :polygon(_, corners) { points.extend(corners) }

  if (right, down) != (0, 0) {
    (dx, dy) = (F64(right), F64(down))
    end = layout.border.connector_toward(at(center.x + dx, center.y + dy))
      else panic("it has a direction")
    expect ((end.y - center.y).atan2(end.x - center.x) - dy.atan2(dx)).abs() < 1e-9
    points.push(end)
  }

  for point in points { expect case.overshoot(layout, point.x, point.y).abs() < 1e-9 }
}
