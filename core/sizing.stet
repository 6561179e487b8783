// The sizes that a shape goes through as it grows.
import ./ticks { Side }

pub type Sizing =
  | proportions(width: Side, height: Side)  // The shorter side is rounded up to a whole unit.
  | width(Side)                             // The width is fixed, and the height grows.
  | height(Side)                            // The height is fixed, and the width grows.

// Returns the width and height when the side that grows has reached this length.
pub fn Sizing.size_at(self, length: Side) -> (Side, Side) {
  claim @allows(result.0, result.1) and @length_of(result.0, result.1) == length

  match self {
    :width(width) => (width, length)
    :height(height) => (length, height)
    :proportions(across, down) if across >= down => (length, (length * down).ceil_div(across))
    :proportions(across, down) => ((length * across).ceil_div(down), length)
  }
}

pub spec fn Sizing.allows(self, width: Int, height: Int) -> Bool {
  match self {
    :width(fixed) => width == fixed
    :height(fixed) => height == fixed
    :proportions(across, down) if across >= down => 0 <= height * across - width * down < across
    :proportions(across, down) => 0 <= width * down - height * across < down
  }
}

// The length of the side that grows.
pub spec fn Sizing.length_of(self, width: Int, height: Int) -> Int {
  match self {
    :width(_) => height
    :height(_) => width
    :proportions(_, _) => max(width, height)
  }
}
