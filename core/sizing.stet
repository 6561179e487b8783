// The sizes that a shape goes through as it grows.
import ./ticks { Side }

pub type Sizing =
  | proportions(width: Side, height: Side)  // The shorter side is rounded up to a whole unit.
  | width(Side)                             // The width is fixed, and the height grows.
  | height(Side)                            // The height is fixed, and the width grows.

// Returns the width and height when the side that grows has reached this length.
pub fn Sizing.size_at(self, length: Side) -> (Side, Side) {
  claim @allows(result.0, result.1) and @length_of(result.0, result.1) == length

  match self {
    :width(width) => (width, length)
    :height(height) => (length, height)
    :proportions(across, down) if across >= down => (length, (length * down).ceil_div(across))
    :proportions(across, down) => ((length * across).ceil_div(down), length)
  }
}

// Returns the length from which no side that grows is under its least size. Returns none if even
// the largest shape has such a side.
pub fn Sizing.length_to_reach(self, least_width: Side, least_height: Side) -> Side? {
  claim every length: Side {
    (width, height) = @size_at(length)
    @reaches(width, height, least_width, least_height)
      == (result is some(least_length) and length >= least_length)
  }

  // A shorter side is rounded up, so it's long enough once it's past the unit before.
  match self {
    :width(_) => least_height
    :height(_) => least_width
    :proportions(across, down) if across >= down => {
      Side.of(max(least_width, (least_height - 1) * across / down + 1))
    }
    :proportions(across, down) => Side.of(max(least_height, (least_width - 1) * down / across + 1))
  }
}

pub spec fn Sizing.allows(self, width: Int, height: Int) -> Bool {
  match self {
    :width(fixed) => width == fixed
    :height(fixed) => height == fixed
    :proportions(across, down) if across >= down => 0 <= height * across - width * down < across
    :proportions(across, down) => 0 <= width * down - height * across < down
  }
}

// The length of the side that grows.
pub spec fn Sizing.length_of(self, width: Int, height: Int) -> Int {
  match self {
    :width(_) => height
    :height(_) => width
    :proportions(_, _) => max(width, height)
  }
}

// No side that grows is shorter than its least size.
pub spec fn Sizing.reaches(
  self,
  width: Int,
  height: Int,
  least_width: Int,
  least_height: Int,
) -> Bool {
  (self is :width(_) or width >= least_width) and (self is :height(_) or height >= least_height)
}
