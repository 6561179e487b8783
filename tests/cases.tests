// Generated calls of fit, and plain geometry in floats that shares nothing with the package's own.
import random
import snug { Label, Layout, Outline, Part, Percent, Side, Sizing, Word }

import ./helpers { card, off_page }

type Tenths = Int where 0 <= it <= 400
type Term = Int where 1 <= it <= 5
type Fixed = Int where 15 <= it <= 120

// Any three or more of these make a convex polygon, and most such polygons are lopsided.
const ring = [
  (3, 0),
  (5, 0),
  (7, 1),
  (8, 3),
  (8, 5),
  (7, 7),
  (5, 8),
  (3, 8),
  (1, 7),
  (0, 5),
  (0, 3),
  (1, 1),
]

// Each is widest along a stretch that reaches just one end. Some of those are slanted, and one is
// shorter than most paddings.
const flat_ended: List<List<(Int, Int)>> = [
  card,
  [(1, 0), (5, 0), (6, 1), (6, 4), (0, 4), (0, 1)],  // A loop limit.
  [(0, 1), (4, 0), (4, 3), (0, 3)],                  // A manual input.
  off_page,
  [(0, 0), (8, 0), (8, 1), (4, 30), (0, 1)],
  [(0, 0), (6, 0), (7, 2), (5, 4), (1, 2)],
  [(0, 3), (3, 0), (3, 2), (2, 3)],
]

type FlatEnded = Int where 0 <= it < 7

pub type Kind =
  | ellipse
  | diamond
  | rectangle
  | leaning(Term)
  | part_of_ring([Bool; 12])
  | flat_ended(FlatEnded)

type Growth = proportions(Term, Term) | width(Fixed) | height(Fixed)

pub data Case {
  label: Label,
  kind: Kind,
  sizing: Sizing,
  margin: F64,
  hyphen_saving: Percent = 10,
  least_width: Side = 1,
  least_height: Side = 1,
}

// A short label with a small padding, for a test to take as its parameter.
pub type Small {
  words: [(Tenths, Bool); 6],
  word_count: Int,
  space: Tenths,
  line_height: Tenths,
  padding: Tenths,
  kind: Kind,
  growth: Growth,
} where 1 <= word_count <= 6

pub fn Small.case(self) -> Case {
  words = List.filled_by(@word_count, i => {
    (tenths, ends_line) = @words[i]
    Word { text: "w{i}", width: F64(tenths) / 10.0, ends_line }
  })

  line_height = 4.0 + F64(@line_height) / 32.0
  label = Label { words, space_width: F64(@space) / 50.0, line_height }
  sizing: Sizing = match @growth {
    :proportions(width, height) => :proportions(width, height)
    :width(width) => :width(width)
    :height(height) => :height(height)
  }

  Case { label, kind: @kind, sizing, margin: F64(@padding) / 64.0 }
}

// Generated numbers lean toward small ones, so the larger cases are drawn from a seed.
pub type Stress = large_padding | long_label | tall_shape | split_words

pub fn Stress.case(self, seed: u32) -> Case {
  var rng = random.new(seed)
  (count, padding) = match self {
    :large_padding => (1 + rng.below(4), 20 + rng.below(130))
    :long_label => (7 + rng.below(if rng.below(6) == 0 { 1000 } else { 40 }), rng.below(12))
    :tall_shape => (1 + rng.below(6), rng.below(12))
    :split_words => (1 + rng.below(if rng.below(4) == 0 { 30 } else { 6 }), rng.below(12))
  }

  var words = List.filled_by(count, i => {
    Word { text: "w{i}", width: F64(rng.below(600)) / 10.0, ends_line: rng.below(12) == 0 }
  })

  if self == :split_words {
    for edit word in words { word = draw_parts(word, edit rng) }
  }

  line_height = 4.0 + F64(rng.below(400)) / 32.0
  label = Label { words, space_width: F64(rng.below(60)) / 10.0, line_height }
  kind = draw_kind(edit rng)
  sizing: Sizing = match rng.below(3) {
    _ if self == :tall_shape => :height(200 + rng.below(3000))
    0 => :proportions(1 + rng.below(5), 1 + rng.below(5))
    1 => :width(50 + 2 * padding + rng.below(100 + 2 * padding))
    else => :height(15 + 2 * padding + rng.below(100 + 2 * padding + 15 * count))
  }

  hyphen_saving = if rng.below(2) == 0 { rng.below(12) } else { rng.below(101) }
  Case { label, kind, sizing, margin: F64(padding), hyphen_saving }
}

// Most places add a hyphen, which may be wider than the part after it.
fn draw_parts(word: Word, edit rng: random.Rng) -> Word {
  parts = List.filled_by(rng.below(6), i => Part {
    text: "{word.text}p{i}",
    width: F64(rng.below(400)) / 10.0,
    hyphen_width: if rng.below(5) == 0 { none } else { F64(rng.below(120)) / 10.0 },
  })

  if parts.is_empty() { word } else { Word.of_parts(parts, word.ends_line) }
}

pub fn draw_kind(edit rng: random.Rng) -> Kind {
  match rng.below(10) {
    0 => :ellipse
    1 => :diamond
    2 => :rectangle
    3 => :leaning(1 + rng.below(5))
    4 | 5 => draw_flat_ended(edit rng)
    else => {
      var is_kept = [false; 12]
      for edit flag in is_kept { flag = rng.below(3) == 0 }
      :part_of_ring(is_kept)
    }
  }
}

pub fn draw_flat_ended(edit rng: random.Rng) -> Kind { :flat_ended(rng.below(flat_ended.size)) }

// Makes the line height any on the grid, so that most offsets have to be rounded.
pub fn Case.with_uneven_lines(self, seed: u32) -> Case {
  line_height = @label.line_height + F64(seed % 32) / 1024.0
  Case { ..self, label: Label { ..@label, line_height } }
}

// Gives the case a least size that's under, at, just over or far over the one that it has without.
pub fn Case.with_least_size(self, seed: u32) -> Case {
  // The case may have been drawn from the same seed.
  var rng = random.new(~seed)
  (width, height) = @layout().map(layout => (layout.width, layout.height)) else (100, 100)
  Case {
    ..self,
    least_width: draw_least(width, edit rng),
    least_height: draw_least(height, edit rng),
  }
}

fn draw_least(side: Side, edit rng: random.Rng) -> Side {
  least = match rng.below(7) {
    0 => 1
    1 => 1 + rng.below(side)
    2 => side
    3 => side + 1 + rng.below(3)
    4 => side + rng.below(side / 4 + 1)
    5 => side + rng.below(side)
    else => side + rng.below(2000)
  }

  min(least, 1_000_000)
}

// Whether a shape is wide and high enough.
pub fn Case.is_large_enough(self, width: Int, height: Int) -> Bool {
  match @sizing {
    :width(_) => height >= @least_height
    :height(_) => width >= @least_width
    :proportions(_, _) => width >= @least_width and height >= @least_height
  }
}

// These go clockwise. An ellipse has none.
pub fn Case.grid_corners(self) -> List<(Int, Int)> {
  match @kind {
    :ellipse => []
    :diamond => [(0, 5), (5, 0), (10, 5), (5, 10)]
    :rectangle => [(0, 3), (0, 0), (3, 0), (3, 3)]
    :leaning(lean) => [(lean, 0), (lean + 3, 0), (3, 1), (0, 1)]
    :flat_ended(at) => flat_ended[at]
    :part_of_ring(is_kept) => {
      var kept = List<(Int, Int)>()
      for i, corner in ring {
        if is_kept[i] or kept.size + ring.size - i <= 3 { kept.push(corner) }
      }

      kept
    }
  }
}

// Returns none if the label doesn't fit.
pub fn Case.layout(self) -> Layout? {
  outline: Outline = match @kind {
    :ellipse => :ellipse
    :diamond => :diamond
    :rectangle => :rectangle
    :leaning(_) | :part_of_ring(_) | :flat_ended(_) => :polygon(@grid_corners())
  }

  snug.fit(
    @label, outline, @sizing, @margin, @hyphen_saving, @least_width, @least_height,
  ) catch :does_not_fit {
    return none
  }
}

// The outline's corners at a size.
pub fn Case.corners(self, width: Int, height: Int) -> List<(F64, F64)> {
  stretched_corners(@grid_corners(), width, height)
}

pub fn stretched_corners(points: [(Int, Int)], width: Int, height: Int) -> List<(F64, F64)> {
  xs = stretched(points.map(point => F64(point.0)), width)
  ys = stretched(points.map(point => F64(point.1)), height)
  List.filled_by(points.size, i => (xs[i], ys[i]))
}

fn stretched(values: [F64], length: Int) -> List<F64> {
  sorted = values.sorted_by(value => value)
  values.map(value => (value - sorted[0]) / (sorted[sorted.size - 1] - sorted[0]) * F64(length))
}

// This is negative inside the outline, zero on it and positive outside it.
pub fn Case.overshoot(self, layout: Layout, x: F64, y: F64) -> F64 {
  if @kind is :ellipse {
    return (2.0 * x / F64(layout.width) - 1.0).hypot(2.0 * y / F64(layout.height) - 1.0) - 1.0
  }

  corners = @corners(layout.width, layout.height)
  var most = -F64.infinity()
  for i, (ax, ay) in corners {
    (bx, by) = corners[(i + 1) % corners.size]
    most = max(most, ((by - ay) * (x - ax) - (bx - ax) * (y - ay)) / (bx - ax).hypot(by - ay))
  }

  most
}
