// Compares fit with a model that tries every way to break the lines, at every offset.
import snug { Label }

import ./cases { Case }

// The package rounds to 1/1024 of a unit, so the model keeps this much further from slanted and
// upright sides. The examples in snug.tests check exact fits.
const rounding = 0.01

// Returns the lines' widths for each way to break the label.
fn breakings(label: Label) -> List<List<F64>> {
  var all: List<List<F64>> = [[label.words[0].width]]
  for i in 1..label.words.size {
    width = label.words[i].width
    var longer = all.map(lines => lines + [width])
    if not label.words[i - 1].ends_line {
      for edit lines in all { lines[lines.size - 1] += label.space_width + width }
      longer.append(all)
    }

    all = longer
  }

  all
}

// Returns how wide a rectangle between top and bottom can be, which is negative if none fits.
fn room(corners: [(F64, F64)], top: F64, bottom: F64, padding: F64, spare: F64) -> F64 {
  var left = -F64.infinity(), right = F64.infinity()
  for i, (ax, ay) in corners {
    (bx, by) = corners[(i + 1) % corners.size]
    if ay == by {
      if (if bx > ax { top - ay } else { ay - bottom }) < padding { return -1.0 }
      continue
    }

    inset = (padding + spare) * (bx - ax).hypot(by - ay)
    for y in [top, bottom] {
      x = ax + ((bx - ax) * (y - ay) - inset) / (by - ay)
      if by > ay { right = min(right, x) } else { left = max(left, x) }
    }
  }

  right - left
}

// The y that NOTES.md says offsets are counted from.
fn origin(case: Case, corners: [(F64, F64)], height: F64) -> F64 {
  var most = 0.0
  for (_, y) in corners { most = max(most, room(corners, y, y, 0.0, 0.0)) }
  levels = corners.map(corner => corner.1).sorted_by(y => y)
  widest = levels.filter(y => room(corners, y, y, 0.0, 0.0) > most - 1e-7)
  waist = (widest[0] + widest[widest.size - 1]) / 2.0
  if waist == 0.0 { return case.margin() }
  if waist == height { return height - case.margin() }
  if case.growth is :height(_) { height / 2.0 } else { waist }
}

fn could_fit(case: Case, length: Int) -> Bool {
  (width, height) = match case.growth {
    :width(fixed) => (Int(fixed), length)
    :height(fixed) => (length, Int(fixed))
    :proportions(x, y) => ((length * x).ceil_div(max(x, y)), (length * y).ceil_div(max(x, y)))
  }

  label = case.label()
  corners = case.corners(width, height)
  middle = if case.kind is :ellipse {
    F64(height) / 2.0
  } else {
    origin(case, corners, F64(height))
  }

  // Twelve lines each way is further than the package looks.
  rooms = List.filled_by(24 * 32, step => {
    top = middle + F64(step - 12 * 32) * label.line_height / 32.0
    bottom = top + label.line_height
    if top < 0.0 or bottom > F64(height) {
      -1.0
    } else {
      room(corners, top, bottom, case.margin(), rounding)
    }
  })

  breakings(label).any(lines => {
    (rooms.size - 32 * lines.size).any_below(first => {
      lines.size.all_below(i => lines[i] <= rooms[first + 32 * i])
    })
  })
}

test "no way to break the lines fits a smaller shape, at any offset" (case: Case) {
  set_time_limit(120s)

  layout = case.layout() else {
    expect not [30, 100, 1000, 1_000_000].any(length => could_fit(case, length))
    return
  }

  length = match case.growth {
    :width(_) => layout.height
    :height(_) => layout.width
    :proportions(_, _) => max(layout.width, layout.height)
  }

  for less in [1, 2, 3, 5, 10, 30] { expect less >= length or not could_fit(case, length - less) }

  // A model that never found room would pass the checks above.
  if case.growth is :proportions(_, _) { expect could_fit(case, length + 6) }
}
