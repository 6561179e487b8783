// Lengths are worked out in whole ticks, so that whether a line fits is decided exactly.

// With a power of two, every count of ticks is exact as a float.
pub const per_unit = 1024

// An ellipse's equation multiplies four lengths in ticks, and that has to fit in an i128.
pub const max_units = 1_000_000
pub const max_ticks = max_units * per_unit

// A shape's width or height, in whole units.
pub type Side = Int where 1 <= it <= max_units

pub type Ticks = Int where 0 <= it <= max_ticks

// The stretch of a row that text may cover.
pub data Span { left: Ticks, right: Ticks }

// The box that an outline is stretched to fill, and how far text has to stay from that outline.
// Positions are measured from its top left corner.
pub data Frame { width: Side, height: Side, padding: Ticks }

pub spec fn Frame.has_within_padding(self, left: Int, right: Int, top: Int, bottom: Int) -> Bool {
  @padding <= left <= right <= @width * per_unit - @padding
    and @padding <= top
    and bottom <= @height * per_unit - @padding
}

// Rounds up, so that text never gets less room than it was measured to need. Returns none for a
// length that's negative, too long or not a number.
pub fn from_units(length: F64) -> Ticks? {
  claim (result is not none) == is_length(length)
  claim if result is some(found) { found == rounded_up(length) }
  claim if result is some(found) { length * 1024.0 <= F64(found) < length * 1024.0 + 1.001 }

  if length < 0.0 { return none }
  Ticks.of(try (length * F64(per_unit)).ceil().to_int())
}

pub fn to_units(length: Ticks) -> F64 {
  claim is_on_grid(result) and nearest(result) == length

  F64(length) / F64(per_unit)
}

pub spec fn is_length(length: F64) -> Bool { 0.0 <= length <= 1e6 }

// A measurement in ticks.
pub spec fn rounded_up(length: F64) -> Int { (length * 1024.0).ceil().to_int() else 0 }

// A position or a size in ticks. Nothing is lost if it's on the grid.
pub spec fn nearest(length: F64) -> Int { (length * 1024.0).round().to_int() else 0 }

pub spec fn is_on_grid(length: F64) -> Bool { length == F64(nearest(length)) / 1024.0 }
