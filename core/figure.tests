import random

import /tests/cases { stretched_corners }
import /tests/helpers { blunt, card, off_page, triangle }
import /tests/rooms { Shape, hairline }

const frame = Frame { width: 40, height: 40, padding: 0 }

test "a triangle's rows get wider toward its base" {
  rows = Figure.polygon(Polygon([(1, 0), (2, 2), (0, 2)])).rows(frame, 0, 10 * 1024, 5)
  expect rows.map(row => row.map(span => (span.right - span.left) / 1024)) == [0, 10, 20, 30, none]
}

fn widest_of(corners: [(Int, Int)]) -> Widest { Figure.polygon(Polygon(corners)).widest() }

test "an outline is widest only at an end, along a stretch up to one end, or elsewhere" {
  expect widest_of(triangle) == :only_at(:bottom)
  expect widest_of([(0, 0), (2, 0), (1, 2)]) == :only_at(:top)
  expect widest_of(card) == :up_to(:bottom) and widest_of(off_page) == :up_to(:top)
  expect widest_of(blunt) == :elsewhere and Figure.ellipse.widest() == :elsewhere
  expect widest_of([(0, 0), (1, 0), (1, 1), (0, 1)]) == :elsewhere
}

test "the waist is where the outline is widest, but not in the padding at an end" {
  padded = Frame { ..frame, padding: 3 * 1024 }
  expect Figure.ellipse.waist(padded) == 20 * 1024
  expect Figure.polygon(Polygon([(1, 0), (2, 1), (1, 4), (0, 1)])).waist(padded) == 10 * 1024
  expect Figure.polygon(Polygon([(1, 0), (2, 2), (0, 2)])).waist(padded) == 37 * 1024
  expect Figure.polygon(Polygon([(0, 0), (2, 0), (1, 2)])).waist(padded) == 3 * 1024
}

// From 0 to most. Each power of two is about as likely, measured from either end.
fn draw_length(edit rng: random.Rng, most: Int) -> Int {
  from_end = rng.below((most >> rng.below(24)) + 1)
  if rng.below(2) == 0 { from_end } else { most - from_end }
}

// A box with its corners cut off, which may lean. A side may be all but level or upright.
fn draw_corners(edit rng: random.Rng) -> List<(Int, Int)> {
  side = 500_000
  cuts = List.filled_by(4, _ => {
    first = draw_length(edit rng, side - 1)
    (first, first + 1 + draw_length(edit rng, side - 1 - first))
  })

  [top, right, bottom, left] = cuts else panic("a box has four sides")
  var corners: List<(Int, Int)> = [
    (top.0, 0),
    (top.1, 0),
    (side, right.0),
    (side, right.1),
    (bottom.1, side),
    (bottom.0, side),
    (0, left.1),
    (0, left.0),
  ]

  corners.dedup()
  if corners.first() == corners.last() { _ = corners.pop() }
  lean = rng.below(4)
  corners.map(((x, y)) => if lean == 0 {
    (x + y, y)
  } else if lean == 1 {
    (x, x + y)
  } else {
    (x, y)
  })
}

// Rule 6's allowance also has to cover the rounding of a row's position, so this takes only half.
test "a row loses less than a hairline of its room, however large or thin the shape is" (
  seed: u32,
) {
  var rng = random.new(seed)
  for _ in 0..50 {
    (width, height) = (1 + draw_length(edit rng, 999_999), 1 + draw_length(edit rng, 999_999))
    padding = draw_length(edit rng, (min(width, height) - 1) * per_unit / 2)
    points = if rng.below(2) == 0 { List() } else { draw_corners(edit rng) }
    figure: Figure = if points.is_empty() { :ellipse } else { :polygon(Polygon(points)) }
    top = padding + draw_length(edit rng, (height - 1) * per_unit - 2 * padding)
    bottom = top + per_unit + draw_length(edit rng, (height - 1) * per_unit - padding - top)

    corners = stretched_corners(points, width, height)
    shape = Shape {
      corners,
      width: F64(width),
      height: F64(height),
      padding: F64(padding) / 1024.0,
    }

    needed = shape.room(F64(top) / 1024.0, F64(bottom) / 1024.0, hairline / 2.0)
    if needed.width() < 0.0 { continue }
    found =
      figure.span(Frame { width, height, padding }, top, bottom) else panic("the row has room")
    expect F64(found.left) / 1024.0 <= needed.left and needed.right <= F64(found.right) / 1024.0
  }
}
