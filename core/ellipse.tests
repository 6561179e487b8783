import math { pi }

test "a circle of 100 holds a box of 60 by 80 exactly, and so does a larger one with padding" {
  padding = each(0, 5)
  frame = Frame { width: 100 + 2 * padding, height: 100 + 2 * padding, padding: padding * 1024 }
  expect span(frame, (10 + padding) * 1024, (90 + padding) * 1024)
    == Span { left: (20 + padding) * 1024, right: (80 + padding) * 1024 }
}

test "a row that reaches into the padding has no room" {
  expect span(Frame { width: 90, height: 40, padding: 5 * 1024 }, 4 * 1024, 20 * 1024) is none
  expect span(Frame { width: 9, height: 40, padding: 5 * 1024 }, 19 * 1024, 21 * 1024) is none
}

test "a row's outer corner is at the padding's distance, so no room is wasted" {
  (width, height) = each((200, 60), (60, 200), (1000, 40), (30, 1000), (81, 80))
  padding = each(1, 8)
  top = height * each(3, 4) / 10
  frame = Frame { width, height, padding: padding * 1024 }
  found = span(frame, top * 1024, (top + 1) * 1024) else panic("the row has room")

  (a, b) = (F64(width) / 2.0, F64(height) / 2.0)
  (x, y) = (F64(found.right) / 1024.0 - a, b - F64(top))
  var nearest = F64.infinity()
  for step in 0..=20_000 {
    angle = F64(step) / 20_000.0 * pi / 2.0
    nearest = min(nearest, (a * angle.cos() - x).hypot(b * angle.sin() - y))
  }

  expect F64(padding) <= nearest < F64(padding) + 0.003
}
