// What the search needs to know about an outline, whichever kind it is.
import ./ellipse
import ./polygon { Polygon }
import ./sides
import ./ticks { Frame, Span, Ticks, max_ticks, per_unit }
import ./wrap

pub type Figure = ellipse | polygon(Polygon)

// Returns the room between top and bottom, or none if there isn't any.
pub fn Figure.span(self, frame: Frame, top: Ticks, bottom: Ticks) -> Span? {
  // Claims call this for rows and sizes that the search never gets to.
  claim never panics
  claim terminates
  claim if result is some(found) {
    frame.has_within_padding(found.left, found.right, top, bottom)
  }

  match self {
    :ellipse => ellipse.span(frame, top, bottom)
    :polygon(shape) => sides.span(sides.fences(shape, frame), frame, top, bottom)
  }
}

// This is only false if the row would be too narrow even without rounding, and then so is every row
// further from the roomiest. A span can't tell that, since it may be a tick short in one row and
// not in the next. An ellipse needs no allowance, since it's roomiest at its middle.
pub fn Figure.might_hold(self, frame: Frame, top: Ticks, bottom: Ticks, width: Ticks) -> Bool {
  room = match self {
    :ellipse => ellipse.span(frame, top, bottom)
    :polygon(shape) => {
      sides.span(sides.fences(shape, frame).map(fence => fence.loosened()), frame, top, bottom)
    }
  }

  room is some(span) and span.right - span.left >= width
}

// Returns the room in each of a stack of rows.
pub fn Figure.rows(self, frame: Frame, top: Ticks, height: Ticks, count: Size) -> List<Span?> {
  claim @are_clear(frame, result, top, height) and result.size == count
  claim every i, row in result { wrap.room_in(row) == @room(frame, top + i * height, height) }

  fences = if self is :polygon(shape) { sides.fences(shape, frame) } else { List() }
  var rows = List<Span?>()
  for at in 0..count {
    invariant rows.size == at and @are_clear(frame, rows, top, height)

    y = top + at * height
    rows.push(match self {
      :ellipse => ellipse.span(frame, y, y + height)
      :polygon(_) => sides.span(fences, frame, y, y + height)
    })
  }

  rows
}

// Returns the y at which the outline is widest. If that's along its top or bottom, as in a
// triangle, this is where the padding ends, so that text can sit right against it.
pub fn Figure.waist(self, frame: Frame) -> Int {
  height = frame.height * per_unit
  :polygon(shape) = self else return height / 2
  (first, last) = shape.widest
  if last == 0 { return frame.padding }
  if first == shape.height { return height - frame.padding }
  height * (first + last) / (2 * shape.height)
}

// Returns the y at which the padding ends, at the top or the bottom if no part of the outline is
// wider than that end. Returns none if that's true of both ends, as in a rectangle, or of neither.
pub fn Figure.wide_end(self, frame: Frame) -> Int? {
  :polygon(shape) = self else return none
  (is_top_widest, is_bottom_widest) = (shape.widest.0 == 0, shape.widest.1 == shape.height)
  if is_top_widest == is_bottom_widest { return none }
  if is_top_widest { frame.padding } else { frame.height * per_unit - frame.padding }
}

// Whether the outline is widest along its top or its bottom, and nowhere else.
pub fn Figure.is_widest_at_an_end(self) -> Bool {
  self is :polygon(shape) and (shape.widest.1 == 0 or shape.widest.0 == shape.height)
}

// How wide a line can be in this row, or -1 if there's no room even for a blank one.
pub spec fn Figure.room(self, frame: Frame, top: Int, height: Int) -> Int {
  opaque

  claim result >= -1
  claim if result >= 0 {
    frame.has_within_padding(frame.padding, frame.padding + result, top, top + height)
  }

  if not 0 <= top <= top + height <= max_ticks { return -1 }
  wrap.room_in(@span(frame, top, top + height))
}

pub spec fn Figure.are_clear(self, frame: Frame, rows: [Span?], top: Int, height: Int) -> Bool {
  every i, row in rows {
    if row is some(span) {
      @is_clear(frame, span.left, span.right, top + i * height, height)
    }
  }
}

// Everything within the padding of this rectangle is inside the frame and the outline.
pub spec fn Figure.is_clear(
  self,
  frame: Frame,
  left: Int,
  right: Int,
  top: Int,
  height: Int,
) -> Bool {
  frame.has_within_padding(left, right, top, top + height) and every x in left..=right {
    every y in top..=top + height { @is_point_clear(frame, x, y) }
  }
}

pub spec fn Figure.is_point_clear(self, frame: Frame, x: Int, y: Int) -> Bool {
  match self {
    :ellipse => ellipse.is_clear(frame, x, y)
    :polygon(shape) => sides.is_clear(shape, frame, x, y)
  }
}
