// How much room a row has between the sides of a polygon that's stretched to fill a frame.
import ./polygon { Corner, Polygon, max_extent }
import ./ticks { Frame, Span, Ticks, max_units, per_unit }

part lemmas/sides

// A side that has been moved inward by the padding. It allows the points for which
// normal_x * x + normal_y * y <= limit.
pub type Fence { normal_x: Normal, normal_y: Normal, limit: Limit }

// Two grid lengths times a shape's side.
const max_normal = max_extent * max_extent * max_units

type Normal = Int where -max_normal <= it <= max_normal
type Limit = i128 where -(1 << 100) <= it <= 1 << 100

pub fn fences(shape: Polygon, frame: Frame) -> List<Fence> {
  claim every x: Int {
    every y: Int {
      if all_allow(result, x, y) { is_clear(shape, frame, x, y) }
    }
  }

  var found = List<Fence>()
  for at, corner in shape.corners {
    invariant found.size == at

    found.push(fence_along(shape, frame, corner, shape.corner_after(at)))
  }

  found
}

fn fence_along(shape: Polygon, frame: Frame, from: Corner, to: Corner) -> Fence {
  proved require from != to
  claim guards_side(result, shape, frame, from, to)

  normal_x = (to.y - from.y) * frame.height * shape.width
  normal_y = (from.x - to.x) * frame.width * shape.height
  on_side = i128(from.x * to.y - from.y * to.x) * frame.width * frame.height * per_unit
  length = length_rounded_up(normal_x, normal_y)
  fence = Fence { normal_x, normal_y, limit: on_side - length * frame.padding }
  proof fence_guards_side(fence, length, shape, frame, from, to)
  fence
}

// Moves the fence a tick outward along its rows, which is more than rounding takes from them.
pub fn Fence.loosened(self) -> Fence { Fence { ..self, limit: @limit + @normal_x.abs() } }

fn length_rounded_up(x: Normal, y: Normal) -> i128 {
  require x != 0 or y != 0
  claim 0 <= result <= 8 * max_normal and result * result >= x * x + y * y

  // A float only has the first 53 bits, and one step of Newton's method finds the rest.
  longer = max(x.abs(), y.abs())
  guess = rough_length(longer, min(x.abs(), y.abs()))
  square = i128(x) * x + i128(y) * y
  prove 0 < square <= 2 * longer * longer
  prove square <= 8 * longer * guess
  var root = (guess + square / guess) / 2
  while root * root < square {
    invariant 0 <= root <= 8 * max_normal
    decreases square - root

    root += 1
  }

  root
}

fn rough_length(longer: Normal, shorter: Normal) -> Int {
  require 0 <= shorter <= longer, longer > 0
  claim longer <= 4 * result and result <= 2 * max_normal

  root = (F64(longer) * F64(longer) + F64(shorter) * F64(shorter)).sqrt()
  prove root >= 0.9 * F64(longer)
  whole = root.to_int(low: 1) else panic("a normal's length fits in an Int")
  prove F64(whole) >= 0.4 * root
  prove F64(whole) >= 0.3 * F64(longer)
  whole
}

// Returns the room between top and bottom, or none if there isn't any.
pub fn span(all: [Fence], frame: Frame, top: Ticks, bottom: Ticks) -> Span? {
  claim if result is some(found) {
    frame.has_within_padding(found.left, found.right, top, bottom)
  }

  claim if result is some(found) {
    every x in found.left..=found.right {
      every y in top..=bottom { all_allow(all, x, y) }
    }
  }

  if top < frame.padding or bottom > frame.height * per_unit - frame.padding { return none }
  var left: i128 = frame.padding, right: i128 = frame.width * per_unit - frame.padding
  for at, fence in all {
    invariant every i in 0..at { allows_box(all[i], left, right, top, bottom) }

    nearest_y = if fence.normal_y < 0 { top } else { bottom }
    room = fence.limit - i128(fence.normal_y) * nearest_y
    if fence.normal_x > 0 {
      right = min(right, room.floor_div(fence.normal_x))
    } else if fence.normal_x < 0 {
      left = max(left, -room.floor_div(-fence.normal_x))
    } else if room < 0 {
      return none
    }
  }

  if left > right { none } else { Span { left: Ticks(left), right: Ticks(right) } }
}

// Everything within the padding of this point is in the stretched polygon.
pub spec fn is_clear(shape: Polygon, frame: Frame, x: Int, y: Int) -> Bool {
  every i, corner in shape.corners {
    clears_side(shape, frame, corner, shape.corner_after(i), x, y)
  }
}

pub spec fn clears_side(
  shape: Polygon,
  frame: Frame,
  from: Corner,
  to: Corner,
  x: Int,
  y: Int,
) -> Bool {
  opaque

  every dx: Int {
    every dy: Int {
      if dx * dx + dy * dy <= frame.padding * frame.padding {
        is_inside(shape, frame, from, to, x + dx, y + dy)
      }
    }
  }
}

// A point is on the right of someone who walks along a side, or on the side itself. A stretched
// corner is at x * width / shape.width, and both halves are multiplied up to avoid that division.
pub spec fn is_inside(
  shape: Polygon,
  frame: Frame,
  from: Corner,
  to: Corner,
  x: Int,
  y: Int,
) -> Bool {
  opaque

  width = frame.width * per_unit
  height = frame.height * per_unit
  (to.x - from.x) * width * (y * shape.height - from.y * height)
    >= (to.y - from.y) * height * (x * shape.width - from.x * width)
}

pub spec fn all_allow(all: [Fence], x: Int, y: Int) -> Bool {
  every fence in all { allows(fence, x, y) }
}
