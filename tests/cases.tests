// Generated calls of fit, and plain geometry in floats that shares nothing with the package's own.
import math { tau }
import snug { Label, Layout, Outline, Sizing, Word }

type Tenths = Int where 0 <= it <= 400
type Term = Int where 1 <= it <= 5
type Fixed = Int where 15 <= it <= 120

// Any three or more of these make a convex polygon, and most such polygons are lopsided.
const ring = [
  (3, 0),
  (5, 0),
  (7, 1),
  (8, 3),
  (8, 5),
  (7, 7),
  (5, 8),
  (3, 8),
  (1, 7),
  (0, 5),
  (0, 3),
  (1, 1),
]

pub type Kind = ellipse | diamond | rectangle | leaning(Term) | part_of_ring([Bool; 12])
pub type Growth = proportions(Term, Term) | width(Fixed) | height(Fixed)

pub data Case {
  words: [(Tenths, Bool); 6],
  word_count: Int,
  space: Tenths,
  line_height: Tenths,
  padding: Tenths,
  kind: Kind,
  growth: Growth,
} where 1 <= word_count <= 6

pub fn Case.label(self) -> Label {
  words = List.filled_by(@word_count, i => {
    (tenths, ends_line) = @words[i]
    Word { text: "w{i}", width: F64(tenths) / 10.0, ends_line }
  })

  Label { words, space_width: F64(@space) / 50.0, line_height: 4.0 + F64(@line_height) / 32.0 }
}

pub fn Case.margin(self) -> F64 { F64(@padding) / 64.0 }

pub fn Case.sizing(self) -> Sizing {
  match @growth {
    :proportions(width, height) => :proportions(width, height)
    :width(width) => :width(width)
    :height(height) => :height(height)
  }
}

// These go clockwise. An ellipse has none.
fn Case.grid_corners(self) -> List<(Int, Int)> {
  match @kind {
    :ellipse => []
    :diamond => [(0, 5), (5, 0), (10, 5), (5, 10)]
    :rectangle => [(0, 3), (0, 0), (3, 0), (3, 3)]
    :leaning(lean) => [(lean, 0), (lean + 3, 0), (3, 1), (0, 1)]
    :part_of_ring(is_kept) => {
      var kept = List<(Int, Int)>()
      for i, corner in ring {
        if is_kept[i] or kept.size + ring.size - i <= 3 { kept.push(corner) }
      }

      kept
    }
  }
}

// Returns none if the label doesn't fit.
pub fn Case.layout(self) -> Layout? {
  outline: Outline = match @kind {
    :ellipse => :ellipse
    :diamond => :diamond
    :rectangle => :rectangle
    :leaning(_) | :part_of_ring(_) => :polygon(@grid_corners())
  }

  snug.fit(@label(), outline, @sizing(), @margin()) catch :does_not_fit { return none }
}

// The outline's corners at a size. For an ellipse, they're many points on it.
pub fn Case.corners(self, width: Int, height: Int) -> List<(F64, F64)> {
  points = if @kind is :ellipse {
    List.filled_by(128, i => ((F64(i) * tau / 128.0).cos(), (F64(i) * tau / 128.0).sin()))
  } else {
    @grid_corners().map(((x, y)) => (F64(x), F64(y)))
  }

  xs = stretched(points.map(point => point.0), width)
  ys = stretched(points.map(point => point.1), height)
  List.filled_by(points.size, i => (xs[i], ys[i]))
}

fn stretched(values: [F64], length: Int) -> List<F64> {
  sorted = values.sorted_by(value => value)
  values.map(value => (value - sorted[0]) / (sorted[sorted.size - 1] - sorted[0]) * F64(length))
}

// This is negative inside the outline, zero on it and positive outside it.
pub fn Case.overshoot(self, layout: Layout, x: F64, y: F64) -> F64 {
  if @kind is :ellipse {
    return (2.0 * x / F64(layout.width) - 1.0).hypot(2.0 * y / F64(layout.height) - 1.0) - 1.0
  }

  corners = @corners(layout.width, layout.height)
  var most = -F64.infinity()
  for i, (ax, ay) in corners {
    (bx, by) = corners[(i + 1) % corners.size]
    most = max(most, ((by - ay) * (x - ax) - (bx - ax) * (y - ay)) / (bx - ax).hypot(by - ay))
  }

  most
}
