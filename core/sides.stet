// How much room a row has between the sides of a polygon that's stretched to fill a frame.
import ./polygon { Corner, Polygon }
import ./ticks { Frame, Span, Ticks, per_unit }

part lemmas/sides

// A side that has been moved inward by the padding. It allows the points for which
// normal_x * x + normal_y * y <= limit.
pub type Fence { normal_x: Int, normal_y: Int, limit: i128 }

pub fn fences(shape: Polygon, frame: Frame) -> List<Fence> {
  claim every x: Int {
    every y: Int {
      if all_allow(result, x, y) { is_clear(shape, frame, x, y) }
    }
  }

  var found = List<Fence>()
  for at, corner in shape.corners {
    invariant found.size == at

    found.push(fence_along(shape, frame, corner, shape.corner_after(at)))
  }

  found
}

fn fence_along(shape: Polygon, frame: Frame, from: Corner, to: Corner) -> Fence {
  claim guards_side(result, shape, frame, from, to)

  normal_x = (to.y - from.y) * frame.height * shape.width
  normal_y = (from.x - to.x) * frame.width * shape.height
  on_side = i128(from.x * to.y - from.y * to.x) * frame.width * frame.height * per_unit
  length = root_rounded_up(i128(normal_x) * normal_x + i128(normal_y) * normal_y)
  fence = Fence { normal_x, normal_y, limit: on_side - length * frame.padding }
  proof fence_guards_side(fence, length, shape, frame, from, to)
  fence
}

fn root_rounded_up(square: i128) -> i128 {
  require square > 0
  claim result >= 0 and result * result >= square

  // A float only has the first 53 bits, and one step of Newton's method finds the rest.
  guess = F64(square).sqrt().to_int(low: 1) else panic("a normal's length fits in an Int")
  var root = (guess + square / guess) / 2
  while root * root < square {
    decreases square - root

    root += 1
  }

  root
}

// Returns the room between top and bottom, or none if there isn't any.
pub fn span(all: [Fence], frame: Frame, top: Ticks, bottom: Ticks) -> Span? {
  claim if result is some(found) {
    frame.has_within_padding(found.left, found.right, top, bottom)
  }

  claim if result is some(found) {
    every x in found.left..=found.right {
      every y in top..=bottom { all_allow(all, x, y) }
    }
  }

  if top < frame.padding or bottom > frame.height * per_unit - frame.padding { return none }
  var left: i128 = frame.padding, right: i128 = frame.width * per_unit - frame.padding
  for at, fence in all {
    invariant every i in 0..at { allows_box(all[i], left, right, top, bottom) }

    nearest_y = if fence.normal_y < 0 { top } else { bottom }
    room = fence.limit - i128(fence.normal_y) * nearest_y
    if fence.normal_x > 0 {
      right = min(right, room.floor_div(fence.normal_x))
    } else if fence.normal_x < 0 {
      left = max(left, -room.floor_div(-fence.normal_x))
    } else if room < 0 {
      return none
    }
  }

  if left > right { none } else { Span { left: Ticks(left), right: Ticks(right) } }
}

// Everything within the padding of this point is in the stretched polygon.
pub spec fn is_clear(shape: Polygon, frame: Frame, x: Int, y: Int) -> Bool {
  every i, corner in shape.corners {
    clears_side(shape, frame, corner, shape.corner_after(i), x, y)
  }
}

pub spec fn clears_side(
  shape: Polygon,
  frame: Frame,
  from: Corner,
  to: Corner,
  x: Int,
  y: Int,
) -> Bool {
  opaque

  every dx: Int {
    every dy: Int {
      if dx * dx + dy * dy <= frame.padding * frame.padding {
        is_inside(shape, frame, from, to, x + dx, y + dy)
      }
    }
  }
}

// A point is on the right of someone who walks along a side, or on the side itself. A stretched
// corner is at x * width / shape.width, and both halves are multiplied up to avoid that division.
pub spec fn is_inside(
  shape: Polygon,
  frame: Frame,
  from: Corner,
  to: Corner,
  x: Int,
  y: Int,
) -> Bool {
  opaque

  width = frame.width * per_unit
  height = frame.height * per_unit
  (to.x - from.x) * width * (y * shape.height - from.y * height)
    >= (to.y - from.y) * height * (x * shape.width - from.x * width)
}

pub spec fn all_allow(all: [Fence], x: Int, y: Int) -> Bool {
  every fence in all { allows(fence, x, y) }
}
