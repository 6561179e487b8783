// Compares fit with a model that tries every way to break the lines, at every offset.
import random
import snug { Label, Layout, Word }

import ./cases { Case, Small, Stress, draw_kind }
import ./breaks { Segment, line_ends, segments_of }
import ./rooms { Shape, hairline, rounded_down, shape_of }

// Whether some way to break the label fits some stretch of these rows.
fn fits_somewhere(segments: [Segment], widths: [F64]) -> Bool {
  count = segments.size

  // can_start[i] says whether this row's line could start with segment i.
  var can_start = List.filled(count + 1, false)
  for most in widths {
    can_start[0] = true
    var can_follow = List.filled(count + 1, false)
    for start in 0..count {
      if not can_start[start] { continue }
      for end in line_ends(segments, start, most) { can_follow[end] = true }
    }

    if can_follow[count] { return true }
    can_start = can_follow
  }

  false
}

fn size_at(case: Case, length: Int) -> (Int, Int) {
  match case.sizing {
    :width(fixed) => (Int(fixed), length)
    :height(fixed) => (length, Int(fixed))
    :proportions(x, y) => ((length * x).ceil_div(max(x, y)), (length * y).ceil_div(max(x, y)))
  }
}

// Whether the shape is large enough when the side that grows has this length, and the label fits it
// with this much to spare from slanted and curved sides.
fn could_fit(case: Case, length: Int, spare: F64 = hairline, may_hyphenate: Bool = false) -> Bool {
  (width, height) = size_at(case, length)
  if not case.is_large_enough(width, height) { return false }
  shape = shape_of(case, width, height)
  (segments, line_height) = (segments_of(case.label, may_hyphenate), case.label.line_height)
  (first, last) = shape.widest()
  shape.origins(case).any(origin => {
    if fits_around(segments, line_height, shape, origin, spare) { return true }

    // An origin may be many rows from the widest.
    rows_away = (((first + last) / 2.0 - origin) / line_height).round()
    rows_away != 0.0
      and fits_around(segments, line_height, shape, origin + rows_away * line_height, spare)
  })
}

// Tries the rows near this y, at each offset from it.
fn fits_around(segments: [Segment], line_height: F64, shape: Shape, y: F64, spare: F64) -> Bool {
  // This is twice as far each way as the package looks, and a frame may be too tall to search.
  radius = F64(2 * segments.size + 12) * line_height + 2.0 * shape.padding
  steps = (radius / line_height).to_int() else panic("it's finite")
  32.any_below(offset => {
    tops = List.filled_by(2 * steps, row => {
      y + rounded_down(F64((row - steps) * 32 + offset) * line_height / 32.0)
    })

    widths = tops
      .filter(top => 0.0 <= top <= shape.height - line_height)
      .map(top => { shape.room(top, top + line_height, spare).width() })

    fits_somewhere(segments, widths)
  })
}

test "no way to break a short label fits a smaller shape, at any offset" (small: Small) {
  set_time_limit(120s)
  expect_smallest(small.case())
}

test "no smaller shape fits a label with a large padding" (seed: u32) {
  set_time_limit(120s)
  expect_smallest(Stress.large_padding.case(seed))
}

test "no smaller shape fits a long label" (seed: u32) {
  set_time_limit(120s)
  expect_smallest(Stress.long_label.case(seed))
}

test "no narrower shape fits where the height is much more than the label needs" (seed: u32) {
  set_time_limit(120s)
  expect_smallest(Stress.tall_shape.case(seed))
}

// From nothing to a whole unit, in steps of the grid. Each power of two is about as likely.
fn draw_spare(edit rng: random.Rng) -> F64 { F64(rng.below(1 << rng.below(11))) / 1024.0 }

// A case whose fixed dimension is barely enough, so that the other may get very long.
fn draw_tight_case(edit rng: random.Rng) -> Case {
  words = List.filled_by(1 + rng.below(6), i => {
    Word { text: "w{i}", width: F64(rng.below(300)) / 10.0, ends_line: rng.below(4) == 0 }
  })

  line_height = 4.0 + F64(rng.below(16 * 1024)) / 1024.0
  label = Label { words, space_width: F64(rng.below(60)) / 10.0, line_height }
  margin = if rng.below(3) == 0 { 0.0 } else { F64(rng.below(8 * 1024)) / 1024.0 }
  var case = Case { label, kind: draw_kind(edit rng), sizing: :width(1), margin }
  if rng.below(3) == 0 {
    tighten_height(edit case, edit rng)
  } else {
    tighten_width(edit case, edit rng)
  }

  case
}

// Makes some words, and some pairs of them, nearly as wide as the outline is within its padding.
fn tighten_width(edit case: Case, edit rng: random.Rng) {
  width = 60 + rng.below(200)
  shape = shape_of(case, width, 100)
  across = if case.kind is :ellipse { F64(width) } else { shape.slice(shape.widest().0).width() }
  most = rounded_down(across - 2.0 * case.margin)
  case.sizing = :width(width)

  var before = 0.0
  for at, edit word in case.label.words {
    if at == 0 or rng.below(2) == 0 { word.width = max(most - before - draw_spare(edit rng), 0.0) }
    before = if word.width < most / 2.0 { word.width + case.label.space_width } else { 0.0 }
  }

  rng.shuffle(edit case.label.words[..min(case.label.words.size, 3)])
}

// Makes the padding take nearly all of the height that the forced lines leave.
fn tighten_height(edit case: Case, edit rng: random.Rng) {
  words = case.label.words
  needed = F64(1 + words[..words.size - 1].count(word => word.ends_line)) * case.label.line_height
  height = (needed + 2.0 * case.margin).ceil()
  case.margin = max(rounded_down((height - needed - draw_spare(edit rng)) / 2.0), 0.0)
  case.sizing = :height(height.to_int(1, 1000) else panic("it's a few lines"))
}

test "no smaller shape fits where a fixed dimension is barely enough" (seed: u32) {
  set_time_limit(120s)
  var rng = random.new(seed)
  expect_smallest(draw_tight_case(edit rng))
}

// This knows nothing of where offsets are counted from, and tries heights between them.
test "no smaller shape has room for the lines to move by 1/32 of a line, at any height" (
  small: Small,
  seed: u32,
) {
  set_time_limit(120s)
  case = small.case().with_uneven_lines(seed)
  layout = case.layout() else return
  (width, height) = size_at(case, length_of(case, layout) - 1)
  if width == 0 or height == 0 { return }

  (shape, line_height) = (shape_of(case, width, height), case.label.line_height)
  (segments, first) = (segments_of(case.label, may_hyphenate: false), layout.lines[0].y)
  var rng = random.new(seed)
  for _ in 0..100 {
    from = first + (rng.float() - 4.0) * line_height
    widths = List.filled_by(segments.size + 8, row => {
      top = from + F64(row) * line_height
      shape.room(top, top + line_height * 33.0 / 32.0, hairline).width()
    })

    expect not fits_somewhere(segments, widths)
  }
}

test "rounding may pass over a smaller size in which the words have only a hairline to spare" {
  words = List.filled(5, Word { text: "w", width: 23.0 })
  label = Label { words, space_width: 4.0, line_height: 16.0 }
  case = Case { label, kind: :leaning(1), sizing: :width(31), margin: 0.0 }
  expect case.layout() is some(layout) and (layout.width, layout.height) == (31, 498)
  for height in [496, 497] { expect could_fit(case, height, spare: -1e-9) }
  expect_smallest(case)
  for least_height in 490..=498 {
    expect Case { ..case, least_height }.layout() == case.layout()
  }
}

test "the shape with hyphens is taken only where it saves enough, and both are the smallest" (
  seed: u32,
) {
  set_time_limit(120s)
  expect_hyphens_to_pay(Stress.split_words.case(seed))
}

test "a shape is the smallest of those that meet its least size" (small: Small, seed: u32) {
  set_time_limit(120s)
  expect_smallest(small.case().with_least_size(seed))
}

test "a shape is the smallest that meets its least size, with a large padding or a tight fit" (
  seed: u32,
) {
  set_time_limit(120s)
  var rng = random.new(seed)
  case = if rng.below(2) == 0 { Stress.large_padding.case(seed) } else { draw_tight_case(edit rng) }
  expect_smallest(case.with_least_size(seed))
}

test "hyphens have to save enough among the shapes that meet a least size" (seed: u32) {
  set_time_limit(120s)
  expect_hyphens_to_pay(Stress.split_words.case(seed).with_least_size(seed))
}

test "a least size that a shape already meets changes nothing, even in a hairline fit" (seed: u32) {
  set_time_limit(120s)
  var rng = random.new(seed)
  case = each(draw_tight_case(edit rng), Stress.split_words.case(seed))
  layout = case.layout() else return
  least_width = max(layout.width - rng.below(1 << rng.below(8)), 1)
  least_height = max(layout.height - rng.below(1 << rng.below(8)), 1)
  expect Case { ..case, least_width, least_height }.layout() == layout
}

fn expect_hyphens_to_pay(case: Case) {
  // Any saving is enough at a percentage of 0, and none is at 100.
  hyphenated = Case { ..case, hyphen_saving: 0 }.layout()
  var plain = Case { ..case, hyphen_saving: 100 }.layout()
  if plain is some(found) and found.lines.any(line => line.has_added_hyphen) { plain = none }
  expect_nothing_smaller(case, hyphenated, may_hyphenate: true)
  expect_nothing_smaller(case, plain, may_hyphenate: false)

  var expected = plain else hyphenated
  if plain is some(first) and hyphenated is some(second) {
    saved = length_of(case, first) - length_of(case, second)
    if saved > 0 and 100 * saved >= case.hyphen_saving * length_of(case, first) {
      expected = second
    }
  }

  expect case.layout() == expected
}

fn length_of(case: Case, layout: Layout) -> Int {
  match case.sizing {
    :width(_) => layout.height
    :height(_) => layout.width
    :proportions(_, _) => max(layout.width, layout.height)
  }
}

fn expect_smallest(case: Case) {
  expect_nothing_smaller(case, case.layout(), may_hyphenate: false)
}

fn expect_nothing_smaller(case: Case, found: Layout?, may_hyphenate: Bool) {
  layout = found else {
    expect not [30, 100, 1000, 1_000_000].any(
      length => could_fit(case, length, hairline, may_hyphenate)
    )
    return
  }

  // Halving the range of sizes could pass over one that's far below.
  length = length_of(case, layout)
  for less in [1, 2, 3, 5, 10, 30, length / 100 + 1, length / 10 + 1, length / 2 + 1] {
    expect less >= length or not could_fit(case, length - less, hairline, may_hyphenate)
  }

  // A model that never found room would pass the checks above.
  if case.sizing is :proportions(_, _) {
    expect could_fit(case, length + 6, hairline, may_hyphenate)
  }

  expect could_fit(case, length, -1e-9, may_hyphenate)
}
