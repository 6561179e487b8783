// How much room a row has, by plain geometry in floats that shares nothing with the package's own.
import ./cases { Case }

// The package rounds to 1/1024 of a unit, so the models keep this much further from slanted and
// upright sides. The examples in snug.tests check exact fits.
pub const rounding = 0.01

pub data Room { left: F64, right: F64 }

// This is negative if no rectangle fits.
pub fn Room.width(self) -> F64 { @right - @left }

// Returns where a rectangle between top and bottom can be.
pub fn room(corners: [(F64, F64)], top: F64, bottom: F64, padding: F64, spare: F64) -> Room {
  var left = -F64.infinity(), right = F64.infinity()
  for i, (ax, ay) in corners {
    (bx, by) = corners[(i + 1) % corners.size]
    if ay == by {
      distance = if bx > ax { top - ay } else { ay - bottom }
      if distance < padding { return Room { left: 1.0, right: 0.0 } }
      continue
    }

    inset = (padding + spare) * (bx - ax).hypot(by - ay)
    for y in [top, bottom] {
      x = ax + ((bx - ax) * (y - ay) - inset) / (by - ay)
      if by > ay { right = min(right, x) } else { left = max(left, x) }
    }
  }

  Room { left, right }
}

// The y that NOTES.md says offsets are counted from.
pub fn origin(case: Case, corners: [(F64, F64)], height: F64) -> F64 {
  if case.kind is :ellipse { return height / 2.0 }
  var most = 0.0
  for (_, y) in corners { most = max(most, room(corners, y, y, 0.0, 0.0).width()) }
  levels = corners.map(corner => corner.1).sorted_by(y => y)
  widest = levels.filter(y => room(corners, y, y, 0.0, 0.0).width() > most - 1e-7)
  (first, last) = (widest[0], widest[widest.size - 1])
  if last == 0.0 { return case.margin }
  if first == height { return height - case.margin }
  if case.sizing is :height(_) { return height / 2.0 }
  if first == 0.0 and last < height { return case.margin }
  if first > 0.0 and last == height { return height - case.margin }
  (first + last) / 2.0
}
