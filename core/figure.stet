// What the search needs to know about an outline, whichever kind it is.
import ./ellipse
import ./polygon { Polygon }
import ./sides
import ./ticks { Frame, Span, Ticks, max_ticks, per_unit }
import ./wrap

pub type Figure = ellipse | polygon(Polygon)

pub type End = top | bottom

// Where an outline is widest, which may be all along a stretch between parallel sides.
pub type Widest =
  | only_at(End)  // At that end and nowhere else, as a triangle is.
  | up_to(End)    // Along a stretch that has that end but not the other, as a card is.
  | elsewhere     // At neither end, as a diamond is, or at both, as a rectangle is.

// Returns the room between top and bottom, or none if there isn't any.
pub fn Figure.span(self, frame: Frame, top: Ticks, bottom: Ticks) -> Span? {
  // Claims call this for rows and sizes that the search never gets to.
  claim never panics
  claim terminates
  claim if result is some(found) {
    frame.has_within_padding(found.left, found.right, top, bottom)
  }

  match self {
    :ellipse => ellipse.span(frame, top, bottom)
    :polygon(shape) => sides.span(sides.fences(shape, frame), frame, top, bottom)
  }
}

// This is only false if the row would be too narrow even without rounding, and then so is every row
// further from the roomiest. A span can't tell that, since it may be a tick short in one row and
// not in the next. An ellipse needs no allowance, since it's roomiest at its middle.
pub fn Figure.might_hold(self, frame: Frame, top: Ticks, bottom: Ticks, width: Ticks) -> Bool {
  room = match self {
    :ellipse => ellipse.span(frame, top, bottom)
    :polygon(shape) => {
      sides.span(sides.fences(shape, frame).map(fence => fence.loosened()), frame, top, bottom)
    }
  }

  room is some(span) and span.right - span.left >= width
}

// Returns the room in each of a stack of rows.
pub fn Figure.rows(self, frame: Frame, top: Ticks, height: Ticks, count: Size) -> List<Span?> {
  claim @are_clear(frame, result, top, height) and result.size == count
  claim every i, row in result { wrap.room_in(row) == @room(frame, top + i * height, height) }

  fences = if self is :polygon(shape) { sides.fences(shape, frame) } else { List() }
  var rows = List<Span?>()
  for at in 0..count {
    invariant rows.size == at and @are_clear(frame, rows, top, height)

    y = top + at * height
    rows.push(match self {
      :ellipse => ellipse.span(frame, y, y + height)
      :polygon(_) => sides.span(fences, frame, y, y + height)
    })
  }

  rows
}

pub fn Figure.widest(self) -> Widest {
  :polygon(shape) = self else return :elsewhere
  (first, last) = shape.widest
  if (first == 0) == (last == shape.height) { return :elsewhere }
  end: End = if first == 0 { :top } else { :bottom }
  if first == last { :only_at(end) } else { :up_to(end) }
}

// Returns the y at which the outline is widest, or the middle of that stretch. If it's only widest
// at an end, this is where the padding stops, since no text can be nearer.
pub fn Figure.waist(self, frame: Frame) -> Int {
  if @widest() is :only_at(end) { return end.inside_padding(frame) }
  height = frame.height * per_unit
  :polygon(shape) = self else return height / 2
  height * (shape.widest.0 + shape.widest.1) / (2 * shape.height)
}

// Returns the y at which the padding at this end stops.
pub fn End.inside_padding(self, frame: Frame) -> Int {
  match self {
    :top => frame.padding
    :bottom => frame.height * per_unit - frame.padding
  }
}

// How wide a line can be in this row, or -1 if there's no room even for a blank one.
pub spec fn Figure.room(self, frame: Frame, top: Int, height: Int) -> Int {
  opaque

  claim result >= -1
  claim if result >= 0 {
    frame.has_within_padding(frame.padding, frame.padding + result, top, top + height)
  }

  if not 0 <= top <= top + height <= max_ticks { return -1 }
  wrap.room_in(@span(frame, top, top + height))
}

pub spec fn Figure.are_clear(self, frame: Frame, rows: [Span?], top: Int, height: Int) -> Bool {
  every i, row in rows {
    if row is some(span) {
      @is_clear(frame, span.left, span.right, top + i * height, height)
    }
  }
}

// Everything within the padding of this rectangle is inside the frame and the outline.
pub spec fn Figure.is_clear(
  self,
  frame: Frame,
  left: Int,
  right: Int,
  top: Int,
  height: Int,
) -> Bool {
  frame.has_within_padding(left, right, top, top + height) and every x in left..=right {
    every y in top..=top + height { @is_point_clear(frame, x, y) }
  }
}

pub spec fn Figure.is_point_clear(self, frame: Frame, x: Int, y: Int) -> Bool {
  match self {
    :ellipse => ellipse.is_clear(frame, x, y)
    :polygon(shape) => sides.is_clear(shape, frame, x, y)
  }
}
