// Compares fit with a model that tries every way to break the lines, at every offset.
import snug { Label }

import ./cases { Case, Small, Stress }

// The package rounds to 1/1024 of a unit, so the model keeps this much further from slanted and
// upright sides. The examples in snug.tests check exact fits.
const rounding = 0.01

// Whether some way to break the label fits some stretch of these rows.
fn fits_somewhere(label: Label, rooms: [F64]) -> Bool {
  count = label.words.size

  // can_start[i] says whether this row's line could start with word i.
  var can_start = List.filled(count + 1, false)
  for room in rooms {
    can_start[0] = true
    var can_follow = List.filled(count + 1, false)
    for start in 0..count {
      if not can_start[start] { continue }
      var width = -label.space_width
      for at in start..count {
        width += label.space_width + label.words[at].width
        if width > room { break }
        can_follow[at + 1] = true
        if label.words[at].ends_line { break }
      }
    }

    if can_follow[count] { return true }
    can_start = can_follow
  }

  false
}

// Returns how wide a rectangle between top and bottom can be, which is negative if none fits.
fn room(corners: [(F64, F64)], top: F64, bottom: F64, padding: F64, spare: F64) -> F64 {
  var left = -F64.infinity(), right = F64.infinity()
  for i, (ax, ay) in corners {
    (bx, by) = corners[(i + 1) % corners.size]
    if ay == by {
      if (if bx > ax { top - ay } else { ay - bottom }) < padding { return -1.0 }
      continue
    }

    inset = (padding + spare) * (bx - ax).hypot(by - ay)
    for y in [top, bottom] {
      x = ax + ((bx - ax) * (y - ay) - inset) / (by - ay)
      if by > ay { right = min(right, x) } else { left = max(left, x) }
    }
  }

  right - left
}

// The y that NOTES.md says offsets are counted from.
fn origin(case: Case, corners: [(F64, F64)], height: F64) -> F64 {
  var most = 0.0
  for (_, y) in corners { most = max(most, room(corners, y, y, 0.0, 0.0)) }
  levels = corners.map(corner => corner.1).sorted_by(y => y)
  widest = levels.filter(y => room(corners, y, y, 0.0, 0.0) > most - 1e-7)
  waist = (widest[0] + widest[widest.size - 1]) / 2.0
  if waist == 0.0 { return case.margin }
  if waist == height { return height - case.margin }
  if case.sizing is :height(_) { height / 2.0 } else { waist }
}

fn could_fit(case: Case, length: Int) -> Bool {
  (width, height) = match case.sizing {
    :width(fixed) => (Int(fixed), length)
    :height(fixed) => (length, Int(fixed))
    :proportions(x, y) => ((length * x).ceil_div(max(x, y)), (length * y).ceil_div(max(x, y)))
  }

  label = case.label
  corners = case.corners(width, height)
  middle = if case.kind is :ellipse {
    F64(height) / 2.0
  } else {
    origin(case, corners, F64(height))
  }

  // This is twice as far each way as the package looks, and a frame may be too tall to search.
  reach = F64(2 * label.words.size + 12) * label.line_height + 2.0 * case.margin
  steps = (reach / label.line_height).to_int() else panic("it's finite")
  32.any_below(offset => {
    tops = List.filled_by(2 * steps, row => {
      middle + F64((row - steps) * 32 + offset) * label.line_height / 32.0
    })

    rooms = tops.filter(top => 0.0 <= top <= F64(height) - label.line_height).map(top => {
      room(corners, top, top + label.line_height, case.margin, rounding)
    })

    fits_somewhere(label, rooms)
  })
}

test "no way to break a short label fits a smaller shape, at any offset" (small: Small) {
  set_time_limit(120s)
  expect_smallest(small.case())
}

test "nor with a large padding" (seed: u32) {
  set_time_limit(120s)
  expect_smallest(Stress.large_padding.case(seed))
}

test "nor with a long label" (seed: u32) {
  set_time_limit(120s)
  expect_smallest(Stress.long_label.case(seed))
}

fn expect_smallest(case: Case) {
  layout = case.layout() else {
    expect not [30, 100, 1000, 1_000_000].any(length => could_fit(case, length))
    return
  }

  length = match case.sizing {
    :width(_) => layout.height
    :height(_) => layout.width
    :proportions(_, _) => max(layout.width, layout.height)
  }

  for less in [1, 2, 3, 5, 10, 30] { expect less >= length or not could_fit(case, length - less) }

  // A model that never found room would pass the checks above.
  if case.sizing is :proportions(_, _) { expect could_fit(case, length + 6) }
}
