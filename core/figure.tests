const frame = Frame { width: 40, height: 40, padding: 0 }

test "a triangle's rows get wider toward its base" {
  rows = Figure.polygon(Polygon([(1, 0), (2, 2), (0, 2)])).rows(frame, 0, 10 * 1024, 5)
  expect rows.map(row => row.map(span => (span.right - span.left) / 1024)) == [0, 10, 20, 30, none]
}

test "the waist is where the outline is widest, but not in the padding at an end" {
  padded = Frame { ..frame, padding: 3 * 1024 }
  expect Figure.ellipse.waist(padded) == 20 * 1024
  expect Figure.polygon(Polygon([(1, 0), (2, 1), (1, 4), (0, 1)])).waist(padded) == 10 * 1024
  expect Figure.polygon(Polygon([(1, 0), (2, 2), (0, 2)])).waist(padded) == 37 * 1024
  expect Figure.polygon(Polygon([(0, 0), (2, 0), (1, 2)])).waist(padded) == 3 * 1024
}
