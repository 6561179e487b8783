fn room(points: [(Int, Int)], frame: Frame, top: Int, bottom: Int) -> Span? {
  span(fences(Polygon(points), frame), frame, top * 1024, bottom * 1024)
}

fn between(left: Int, right: Int) -> Span { Span { left: left * 1024, right: right * 1024 } }

test "padding is measured straight to a slanted side" {
  // These sides slope by 3 in 4, so a padding of 3 takes 5 from each end of a row.
  diamond = [(1, 0), (2, 1), (1, 2), (0, 1)]
  expect room(diamond, Frame { width: 80, height: 60, padding: 0 }, 15, 30) == between(20, 60)
  expect room(diamond, Frame { width: 80, height: 60, padding: 3072 }, 15, 30) == between(25, 55)
}

test "a leaning row is limited by its top at one end and its bottom at the other" {
  frame = Frame { width: 100, height: 20, padding: 0 }
  expect room([(1, 0), (5, 0), (4, 1), (0, 1)], frame, 2, 12) == between(18, 88)
}

test "a rectangle's room is exact at any size" {
  side = each(11, 999_983, 1_000_000)
  rectangle = [(0, 0), (999_979, 0), (999_979, 7), (0, 7)]
  frame = Frame { width: side, height: side, padding: 2048 }
  expect room(rectangle, frame, 2, side - 2) == between(2, side - 2)
  expect room(rectangle, frame, 1, 5) is none
  expect room(rectangle, frame, 5, side - 1) is none
}
