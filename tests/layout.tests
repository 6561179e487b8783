// Checks the lines that a caller gets, with plain geometry in floats and plain text. The proofs
// cover the same rules, but on the grid and in terms of their own.
import math { tau }
import snug { Label, Layout }

import ./cases { Case, Small, Stress }
import ./breaks { parts_of }

test "a short label's lines are clear of the outline, and hold their words" (small: Small) {
  check_lines(small.case())
}

test "lines are clear and hold their words in larger labels and shapes" (
  stress: Stress,
  seed: u32,
) {
  check_lines(stress.case(seed))
}

test "lines are clear and hold their words when those are in parts" (seed: u32) {
  check_lines(Stress.split_words.case(seed))
}

test "lines are clear and hold their words with a least size" (stress: Stress, seed: u32) {
  check_lines(stress.case(seed).with_least_size(seed))
}

fn check_lines(case: Case) {
  layout = case.layout() else return
  expect_clear_of_outline(case, layout)
  expect_words_in_stacked_lines(case.label, layout)
}

// A circle of the padding around any corner of any line is inside the outline.
fn expect_clear_of_outline(case: Case, layout: Layout) {
  for line in layout.lines {
    for x in [line.x, line.x + line.width] {
      for y in [line.y, line.y + line.height] {
        for step in 0..48 {
          angle = F64(step) * tau / 48.0
          (dx, dy) = (case.margin * angle.cos(), case.margin * angle.sin())
          expect case.overshoot(layout, x + dx, y + dy) <= 1e-9
        }
      }
    }
  }
}

// Lines have their words' text and width, and touch the line above.
fn expect_words_in_stacked_lines(label: Label, layout: Layout) {
  var spelled = ""
  for i, line in layout.lines {
    words = label.words[line.start..line.end]
    expect line.text.words().count() == words.size
    var parts = words.flat_map(word => parts_of(word))
    parts_left = parts_of(words[words.size - 1]).size - line.last_part - 1
    parts = copy parts[line.first_part..parts.size - parts_left]
    hyphen = if parts_left > 0 { parts[parts.size - 1].hyphen_width } else { none }
    expect line.has_added_hyphen == (hyphen is not none)
    expect line.text.replace(" ", "")
      == parts.map(part => part.text).join("") + if line.has_added_hyphen { "-" } else { "" }
    spelled.add(line.text.trim_suffix("-") + if parts_left == 0 { " " } else { "" })

    var needed = F64(words.size - 1) * label.space_width + (hyphen else 0.0)
    for part in parts { needed += part.width }
    roundings = parts.size + words.size + Int(line.has_added_hyphen)
    expect needed - 1e-9 <= line.width < needed + F64(roundings) / 1024.0
    expect line.height == label.line_height
    expect line.y == layout.lines[0].y + F64(i) * line.height
  }

  expect spelled == label.words.map(word => word.text + " ").join("")
}
