import math { tau }
import snug { Label, Outline, Part, Side, Sizing, Word }

import ./helpers { fit_in_chart, label_of, size, top_lefts, triangle, whole_words }

fn varied_label(count: Size, line_height: F64) -> Label {
  words = List.filled_by(count, i => Word { text: "w", width: F64(10 + i * 37 % 60) })
  label_of(words, line_height)
}

test "ten thousand words cover nine tenths of their shape" {
  (outline, share_of_box) = each((Outline.ellipse, 0.7854), (Outline.diamond, 0.5))
  layout = snug.fit(varied_label(10_000, 16.0), outline, :proportions(3, 2), padding: 5.0)
  var covered = 0.0
  for line in layout.lines { covered += line.width * line.height }
  expect 0.9 < covered / (share_of_box * F64(layout.width * layout.height)) < 1.0
}

fn one_long_word(hyphen_width: F64) -> Label {
  parts =
    List.filled_by(30_000, i => Part { text: "w", width: F64(10 + i * 37 % 17), hyphen_width })
  label_of([Word.of_parts(parts)])
}

test "a word of many parts is split into long lines without trying every pair of ends" {
  layout = snug.fit(one_long_word(8.0), :rectangle, :width(500_000))
  expect layout.lines.map(line => line.has_added_hyphen) == [true, false]
  expect 500_000.0 - 26.0 < layout.lines[0].width
}

test "a word of many parts is refused without a long search if none of its hyphens fits" {
  expect snug.fit(one_long_word(1e6), :rectangle, :width(10_000)) fails :does_not_fit
}

test "a word of three thousand parts is fitted to a diamond without a long search" {
  parts = List.filled(3000, Part { text: "w", width: 20.0, hyphen_width: 8.0 })
  layout = fit_in_chart([Word.of_parts(parts)], :diamond, :proportions(3, 2))
  expect (layout.width, layout.height, layout.lines.size) == (1756, 1171, 68)
}

test "a huge padding in a narrow shape is refused without a long search" {
  expect snug.fit(
    varied_label(1, 1.0),
    :ellipse,
    :width(120),
    padding: 250_000.0,
  ) fails :does_not_fit
}

test "the many rows that a huge padding leaves without room are passed over" {
  // The word's corner is 10 / 2 + 1 / 2 from the center, and the padding adds 20,000 * sqrt(2).
  layout = snug.fit(varied_label(1, 1.0), :diamond, :proportions(1, 1), padding: 20_000.0)
  expect layout.width == 56_580
}

test "a round polygon with a thousand corners gets the same size and breaks as an ellipse" {
  circle = List.filled_by(1000, i => {
    angle = F64(i) * tau / 1000.0
    (on_grid(angle.cos()), on_grid(angle.sin()))
  })

  label = varied_label(each(1, 4, 10), 16.0)
  round = snug.fit(label, :polygon(circle), :proportions(3, 2), padding: 5.0)
  ellipse = snug.fit(label, :ellipse, :proportions(3, 2), padding: 5.0)
  expect round.width == ellipse.width
  expect round.lines.map(line => line.end) == ellipse.lines.map(line => line.end)
}

fn on_grid(value: F64) -> Int {
  (value * 500_000.0).round().to_int() else panic("it's finite")
}

// The curve x⁴ + y⁴ = 1, with its corners at even angles.
fn squircle(count: Size) -> Outline {
  :polygon(List.filled_by(count, i => {
    angle = F64(i) * tau / F64(count)
    radius = (angle.cos().powi(4) + angle.sin().powi(4)).pow(-0.25)
    (on_grid(radius * angle.cos()), on_grid(radius * angle.sin()))
  }))
}

test "a curve with too many corners is refused, since rounding them makes dents" {
  layout = fit_in_chart(whole_words("OK"), squircle(360), :proportions(3, 2))
  expect size(layout) == (40, 27) and top_lefts(layout) == [(12.0, 5.5)]
  expect fit_in_chart(whole_words("OK"), squircle(380), :proportions(3, 2)) fails :not_convex
}

test "text hangs from a bowl's level rim" {
  bowl = Outline.polygon(List.filled_by(1001, i => (i, -(i - 500) * (i - 500))))
  expect snug.fit(varied_label(10, 16.0), bowl, :height(40), padding: 5.0).lines[0].y == 5.0
}

test "a short label goes to the middle of the largest shape, however far that is from its waist" {
  label = varied_label(3, 1.0)
  layout = snug.fit(label, :polygon(triangle), :proportions(1, 1), least_height: 1_000_000)
  expect size(layout) == (1_000_000, 1_000_000)
  expect top_lefts(layout) == [(499_955.5, 499_999.5)]
}

type Length = Int where 0 <= it <= 1_000_000

test "nothing overflows, however large or thin the shape is" (
  widths: [Length; 2],
  line_height: Side,
  padding_share: u8,
  corners: [Length; 6]?,
  sizing: Sizing,
  least: (Side, Side),
) {
  words = widths.map(width => Word { text: "w", width: F64(width) })
  label = Label { words, space_width: 1.0, line_height: F64(line_height) }
  padding = F64(line_height) * F64(padding_share) / 255.0
  outline: Outline = match corners {
    some(at) => :polygon([(at[0], at[1]), (at[2], at[3]), (at[4], at[5])])
    none => :ellipse
  }

  (least_width, least_height) = each((Side(1), Side(1)), least)
  layout = snug.fit(
    label,
    outline,
    sizing,
    padding,
    10,
    least_width,
    least_height,
  ) catch :does_not_fit | :not_convex {
    return
  }

  for line in layout.lines {
    expect padding <= line.x and line.x + line.width + padding <= F64(layout.width)
    expect padding <= line.y and line.y + line.height + padding <= F64(layout.height)
  }

  ends = layout.connectors
  for end in [ends.top, ends.right, ends.bottom, ends.left] {
    expect -1e-6 < end.x < F64(layout.width) + 1e-6 and -1e-6 < end.y < F64(layout.height) + 1e-6
  }
}
