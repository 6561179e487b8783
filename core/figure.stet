// What the search needs to know about an outline, whichever kind it is.
import ./ellipse
import ./polygon { Polygon }
import ./sides
import ./ticks { Frame, Span, Ticks, per_unit }

pub type Figure = ellipse | polygon(Polygon)

// Returns the room between top and bottom, or none if there isn't any.
pub fn Figure.span(self, frame: Frame, top: Ticks, bottom: Ticks) -> Span? {
  match self {
    :ellipse => ellipse.span(frame, top, bottom)
    :polygon(shape) => sides.span(sides.fences(shape, frame), frame, top, bottom)
  }
}

// Returns the room in each of a stack of rows.
pub fn Figure.rows(self, frame: Frame, top: Ticks, height: Ticks, count: Size) -> List<Span?> {
  claim @are_clear(frame, result, top, height)

  fences = if self is :polygon(shape) { sides.fences(shape, frame) } else { List() }
  var rows = List<Span?>()
  for at in 0..count {
    invariant rows.size == at and @are_clear(frame, rows, top, height)

    y = top + at * height
    rows.push(match self {
      :ellipse => ellipse.span(frame, y, y + height)
      :polygon(_) => sides.span(fences, frame, y, y + height)
    })
  }

  rows
}

// Returns the y at which the outline is widest. If that's along its top or bottom, as in a
// triangle, this is where the padding ends, so that text can sit right against it.
pub fn Figure.waist(self, frame: Frame) -> Int {
  height = frame.height * per_unit
  :polygon(shape) = self else return height / 2
  (first, last) = shape.widest
  if last == 0 { return frame.padding }
  if first == shape.height { return height - frame.padding }
  height * (first + last) / (2 * shape.height)
}

// Whether the outline is widest along its top or its bottom, and nowhere else.
pub fn Figure.is_widest_at_an_end(self) -> Bool {
  self is :polygon(shape) and (shape.widest.1 == 0 or shape.widest.0 == shape.height)
}

pub spec fn Figure.are_clear(self, frame: Frame, rows: [Span?], top: Int, height: Int) -> Bool {
  every i, row in rows {
    if row is some(span) {
      @is_clear(frame, span.left, span.right, top + i * height, height)
    }
  }
}

// Everything within the padding of this rectangle is inside the frame and the outline.
pub spec fn Figure.is_clear(
  self,
  frame: Frame,
  left: Int,
  right: Int,
  top: Int,
  height: Int,
) -> Bool {
  frame.has_within_padding(left, right, top, top + height) and every x in left..=right {
    every y in top..=top + height { @is_point_clear(frame, x, y) }
  }
}

pub spec fn Figure.is_point_clear(self, frame: Frame, x: Int, y: Int) -> Bool {
  match self {
    :ellipse => ellipse.is_clear(frame, x, y)
    :polygon(shape) => sides.is_clear(shape, frame, x, y)
  }
}
