// Compares fit with a model that tries every way to break the lines, at every offset.
import snug { Label }

import ./cases { Case, Small, Stress }
import ./rooms { hairline, rounded_up, shape_of }

// Whether some way to break the label fits some stretch of these rows.
fn fits_somewhere(label: Label, widths: [F64]) -> Bool {
  (count, space) = (label.words.size, rounded_up(label.space_width))

  // can_start[i] says whether this row's line could start with word i.
  var can_start = List.filled(count + 1, false)
  for most in widths {
    can_start[0] = true
    var can_follow = List.filled(count + 1, false)
    for start in 0..count {
      if not can_start[start] { continue }
      var width = -space
      for at in start..count {
        width += space + rounded_up(label.words[at].width)
        if width > most { break }
        can_follow[at + 1] = true
        if label.words[at].ends_line { break }
      }
    }

    if can_follow[count] { return true }
    can_start = can_follow
  }

  false
}

fn could_fit(case: Case, length: Int) -> Bool {
  (width, height) = match case.sizing {
    :width(fixed) => (Int(fixed), length)
    :height(fixed) => (length, Int(fixed))
    :proportions(x, y) => ((length * x).ceil_div(max(x, y)), (length * y).ceil_div(max(x, y)))
  }

  label = case.label
  shape = shape_of(case, width, height)
  origin = shape.origin(case)

  // This is twice as far each way as the package looks, and a frame may be too tall to search.
  reach = F64(2 * label.words.size + 12) * label.line_height + 2.0 * case.margin
  steps = (reach / label.line_height).to_int() else panic("it's finite")
  32.any_below(offset => {
    tops = List.filled_by(2 * steps, row => {
      origin + F64((row - steps) * 32 + offset) * label.line_height / 32.0
    })

    widths = tops
      .filter(top => 0.0 <= top <= F64(height) - label.line_height)
      .map(top => { shape.room(top, top + label.line_height, hairline).width() })

    fits_somewhere(label, widths)
  })
}

test "no way to break a short label fits a smaller shape, at any offset" (small: Small) {
  set_time_limit(120s)
  expect_smallest(small.case())
}

test "nor with a large padding" (seed: u32) {
  set_time_limit(120s)
  expect_smallest(Stress.large_padding.case(seed))
}

test "nor with a long label" (seed: u32) {
  set_time_limit(120s)
  expect_smallest(Stress.long_label.case(seed))
}

test "nor in a shape that's much taller than its label" (seed: u32) {
  set_time_limit(120s)
  expect_smallest(Stress.tall_shape.case(seed))
}

fn expect_smallest(case: Case) {
  layout = case.layout() else {
    expect not [30, 100, 1000, 1_000_000].any(length => could_fit(case, length))
    return
  }

  length = match case.sizing {
    :width(_) => layout.height
    :height(_) => layout.width
    :proportions(_, _) => max(layout.width, layout.height)
  }

  for less in [1, 2, 3, 5, 10, 30] { expect less >= length or not could_fit(case, length - less) }

  // A model that never found room would pass the checks above.
  if case.sizing is :proportions(_, _) { expect could_fit(case, length + 6) }
}
