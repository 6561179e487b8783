// Checks the rules in NOTES.md that say where the lines go, once the shape's size is known.
import snug { Label, Layout, Word }

import ./cases { Case, Small, Stress }
import ./rooms { Room, Shape, hairline, rounded_up, shape_of }

// The rows of a case's outline at its final size. Rounding may put the package's rooms anywhere
// between the inner and the outer ones.
type Rows { shape: Shape, line_height: F64 }

fn Rows.inner(self, top: F64) -> Room { @shape.room(top, top + @line_height, hairline) }

fn Rows.outer(self, top: F64) -> Room { @shape.room(top, top + @line_height, -hairline) }

// Returns the end of the longest line that begins at start. Lengths that are on the grid add up
// exactly, which matters where a line just fits between upright sides.
fn line_end(label: Label, start: Size, most: F64) -> Size {
  space = rounded_up(label.space_width)
  var width = -space
  for at in start..label.words.size {
    width += space + rounded_up(label.words[at].width)
    if width > most { return at }
    if label.words[at].ends_line { return at + 1 }
  }

  label.words.size
}

// Returns the least and the most that rounding could make the end of a full line.
fn Rows.line_ends(self, label: Label, start: Size, top: F64) -> (Size, Size) {
  (line_end(label, start, @inner(top).width()), line_end(label, start, @outer(top).width()))
}

// Returns how many full lines the label takes from top. It's none if the label doesn't fit there,
// or if rounding could change a break.
fn Rows.line_count(self, label: Label, top: F64) -> Int? {
  var start: Size = 0, count = 0
  while start < label.words.size {
    (least, most) = @line_ends(label, start, top + F64(count) * @line_height)
    if least == start or least != most { return none }
    start = least
    count += 1
  }

  count
}

fn expect_full_centered_lines(rows: Rows, label: Label, layout: Layout) {
  for line in layout.lines {
    (least, most) = rows.line_ends(label, line.start, line.y)
    expect least <= line.end <= most
    (inner, outer) = (rows.inner(line.y), rows.outer(line.y))

    // A line starts on the grid, so it may have a step more of the room on its right.
    twice_center = 2.0 * line.x + line.width
    expect outer.left + inner.right - 1.0 / 1024.0 <= twice_center <= inner.left + outer.right
  }
}

// The cases' line heights are multiples of 1/32, so every offset here is exact.
fn expect_nearest_to_middle(rows: Rows, label: Label, layout: Layout) {
  (height, step) = (F64(layout.height), label.line_height / 32.0)
  chosen = rank(height, label, layout.lines[0].y, layout.lines.size)

  // A block that starts above this is further from the middle, even with a word to a line.
  highest = max(height / 2.0 - chosen.0 - F64(label.words.size) * label.line_height / 2.0, 0.0)
  var top = layout.lines[0].y - ((layout.lines[0].y - highest) / step).floor() * step
  while top <= height / 2.0 + chosen.0 {
    if rows.line_count(label, top) is some(count) {
      expect chosen <= rank(height, label, top, count)
    }

    top += step
  }
}

fn rank(height: F64, label: Label, top: F64, count: Int) -> (F64, Int, F64) {
  bottom = top + F64(count) * label.line_height
  (((top + bottom) / 2.0 - height / 2.0).abs(), count, top)
}

fn check_placement(case: Case) {
  layout = case.layout() else return
  shape = shape_of(case, layout.width, layout.height)
  rows = Rows { shape, line_height: case.label.line_height }
  step = case.label.line_height / 32.0
  steps = (layout.lines[0].y - shape.origin(case)) / step
  expect (steps - steps.round()).abs() * step <= 1.0 / 1024.0
  expect_full_centered_lines(rows, case.label, layout)
  expect_nearest_to_middle(rows, case.label, layout)
}

test "full lines are centered in their rows, at the offset nearest the middle" (small: Small) {
  set_time_limit(120s)
  check_placement(small.case())
}

test "so they are with a large padding or a long label" (seed: u32) {
  set_time_limit(120s)
  check_placement(each(Stress.large_padding, Stress.long_label).case(seed))
}

test "so they are when a shape is much taller than its label" (seed: u32) {
  set_time_limit(120s)
  check_placement(Stress.tall_shape.case(seed))
}

test "so they are when a word exactly fills the room between upright sides" {
  label = Label { words: [Word { text: "w", width: 4.0 }], space_width: 6.44, line_height: 4.0 }
  check_placement(Case { label, kind: :rectangle, sizing: :width(4), margin: 0.0 })
}
