// Checks the rules in README.md and NOTES.md for where the lines go, once the size is known.
import random
import snug { Label, Layout, Word }

import ./cases { Case, Kind, Small, Stress, draw_kind }
import ./breaks { Segment, line_ends, segments_of, range_of }
import ./rooms { Room, Shape, hairline, rounded_down, shape_of }

// The rows of a case's outline at its final size. Rounding may put the package's rooms anywhere
// between the inner and the outer ones.
type Rows { shape: Shape, line_height: F64 }

fn Rows.inner(self, top: F64) -> Room { @shape.room(top, top + @line_height, hairline) }

fn Rows.outer(self, top: F64) -> Room { @shape.room(top, top + @line_height, -hairline) }

// Returns the earliest and the latest that rounding could make the end of a full line.
fn Rows.full_ends(self, segments: [Segment], start: Size, top: F64) -> (Size, Size) {
  (
    line_ends(segments, start, @inner(top).width()).last() else start,
    line_ends(segments, start, @outer(top).width()).last() else start,
  )
}

// Returns how many full lines the label takes from top. It's none if the label doesn't fit there,
// or if rounding could change a break.
fn Rows.line_count(self, segments: [Segment], top: F64) -> Int? {
  var start: Size = 0, count = 0
  while start < segments.size {
    (earliest, latest) = @full_ends(segments, start, top + F64(count) * @line_height)
    if earliest == start or earliest != latest { return none }
    start = earliest
    count += 1
  }

  count
}

fn expect_full_lines(rows: Rows, segments: [Segment], label: Label, layout: Layout) {
  for line in layout.lines {
    (start, end) = range_of(label, line)
    (earliest, latest) = rows.full_ends(segments, start, line.y)
    expect earliest <= end <= latest
  }
}

// A way to fill rows is its count of hyphens and each line's end, negated so that the best way
// sorts first. Returns that one, by trying every line in every row.
fn best_way(segments: [Segment], widths: [F64]) -> (Int, List<Int>)? {
  var from = List<(Int, List<Int>)?>()
  for start in 0..=segments.size {
    from.push(if start == segments.size { (0, []) } else { none })
  }

  for most in reverse widths {
    from = List.filled_by(segments.size + 1, start => {
      line_ends(segments, start, most)
        .filter_map(end => {
          (hyphens, ends) = try from[end]
          some((hyphens + Int(segments[end - 1].hyphen is not none), [-end] + ends))
        })
        .min()
    })
  }

  from[0]
}

fn expect_fewest_hyphens(rows: Rows, segments: [Segment], label: Label, layout: Layout) {
  ends = layout.lines.map(line => -range_of(label, line).1)
  chosen: (Int, List<Int>) = (layout.lines.count(line => line.has_added_hyphen), ends)
  expect best_way(segments, layout.lines.map(line => rows.outer(line.y).width())) is some(way)
    and way <= chosen
  if best_way(segments, layout.lines.map(line => rows.inner(line.y).width())) is some(way) {
    expect chosen <= way
  }

  expect (rows.line_count(segments, layout.lines[0].y) else ends.size) == ends.size
}

fn expect_centered_lines(rows: Rows, layout: Layout) {
  for line in layout.lines {
    (inner, outer) = (rows.inner(line.y), rows.outer(line.y))

    // A line starts on the grid, so it may have a step more of the room on its right.
    twice_center = 2.0 * line.x + line.width
    expect outer.left + inner.right - 1.0 / 1024.0 <= twice_center <= inner.left + outer.right
  }
}

// Returns where each offset from an origin is between two heights, before it's rounded. A line's
// height is on the grid, so these floats are exact.
fn Rows.offsets(self, origins: [F64], from: F64, to: F64) -> List<F64> {
  step = @line_height / 32.0
  var found = List<F64>()
  for origin in origins {
    var y = origin + ((from - origin) / step).ceil() * step
    while y <= to {
      found.push(y)
      y += step
    }
  }

  found
}

fn expect_nearest_to_middle(rows: Rows, segments: [Segment], case: Case, layout: Layout) {
  (height, label, origins) = (F64(layout.height), case.label, rows.shape.origins(case))
  y = layout.lines[0].y
  ranks = rows.offsets(origins, y, y + 1.0)
    .filter(top => rounded_down(top) == y)
    .map(top => rank(height, label, top, layout.lines.size))
  chosen = ranks.min_by(found => found) else panic("the first line is at an offset")

  // A block that starts above this is further from the middle, even with a segment to a line.
  highest = max(height / 2.0 - chosen.0 - F64(segments.size) * label.line_height / 2.0, 0.0)
  for top in rows.offsets(origins, highest, height / 2.0 + chosen.0) {
    if rows.line_count(segments, rounded_down(top)) is some(count) {
      expect chosen <= rank(height, label, top, count)
    }
  }
}

fn rank(height: F64, label: Label, top: F64, count: Int) -> (F64, Int, F64) {
  bottom = top + F64(count) * label.line_height
  (((top + bottom) / 2.0 - height / 2.0).abs(), count, top)
}

fn check_positions(case: Case) {
  layout = case.layout() else return
  shape = shape_of(case, layout.width, layout.height)
  rows = Rows { shape, line_height: case.label.line_height }
  has_hyphens = layout.lines.any(line => line.has_added_hyphen)
  segments = segments_of(case.label, may_hyphenate: has_hyphens)
  if has_hyphens {
    expect_fewest_hyphens(rows, segments, case.label, layout)
  } else {
    expect_full_lines(rows, segments, case.label, layout)
  }

  expect_centered_lines(rows, layout)
  expect_nearest_to_middle(rows, segments, case, layout)
}

test "full lines are centered in their rows, at the offset nearest the middle" (small: Small) {
  set_time_limit(120s)
  check_positions(small.case())
}

test "lines are centered and nearest the middle with a large padding or a long label" (seed: u32) {
  set_time_limit(120s)
  check_positions(each(Stress.large_padding, Stress.long_label).case(seed))
}

test "lines are centered and nearest the middle in a shape much taller than its label" (seed: u32) {
  set_time_limit(120s)
  check_positions(Stress.tall_shape.case(seed))
}

test "a word that exactly fills the room between upright sides is centered and nearest the middle" {
  label = Label { words: [Word { text: "w", width: 4.0 }], space_width: 6.44, line_height: 4.0 }
  check_positions(Case { label, kind: :rectangle, sizing: :width(4), margin: 0.0 })
}

test "a short label is centered and nearest the middle in a shape that has grown to a least size" (
  small: Small,
  seed: u32,
) {
  set_time_limit(120s)
  check_positions(small.case().with_least_size(seed))
}

test "lines are centered and nearest the middle at a least size, with a large padding or parts" (
  seed: u32,
) {
  set_time_limit(120s)
  check_positions(each(Stress.large_padding, Stress.split_words).case(seed).with_least_size(seed))
}

test "words in parts take the rows that full lines would, with the fewest hyphens" (seed: u32) {
  set_time_limit(120s)
  check_positions(Stress.split_words.case(seed))
}

// Ties are common in a shape that has grown a little, where text can be centered in several ways.
test "layouts are ranked by where their offsets are before they're rounded" (seed: u32) {
  set_time_limit(120s)
  var rng = random.new(seed)
  words =
    List.filled_by(2 + rng.below(6), i => Word { text: "w{i}", width: F64(rng.between(8, 60)) })
  label = Label { words, space_width: 4.0, line_height: F64(rng.between(10, 24)) }
  kind = if rng.below(2) == 0 { Kind.diamond } else { draw_kind(edit rng) }
  case = Case { label, kind, sizing: :proportions(3, 2), margin: 5.0 }.with_uneven_lines(seed)
  layout = case.layout() else panic("a shape with proportions grows until it fits")
  for more in 0..60 by 12 {
    check_positions(Case { ..case, least_width: layout.width + more })
  }
}

test "words in parts are ranked before their offsets are rounded, with any sizing" (seed: u32) {
  set_time_limit(120s)
  check_positions(Stress.split_words.case(seed).with_uneven_lines(seed).with_least_size(seed))
}
