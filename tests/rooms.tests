// How much room a row has, by plain geometry in floats that shares nothing with the package's own.
import ./cases { Case }

// Rule 6 in NOTES.md lets rounding decide a fit that has less than this to spare from a slanted or
// curved side. It allows nothing at a level or upright one.
pub const hairline = 1.0 / 256.0

pub data Room { left: F64, right: F64 }

// This is negative if no rectangle fits.
pub fn Room.width(self) -> F64 { @right - @left }

// A case's outline at one size. An ellipse has no corners.
pub data Shape { corners: List<(F64, F64)>, width: F64, height: F64, padding: F64 }

pub fn shape_of(case: Case, width: Int, height: Int) -> Shape {
  corners = case.corners(width, height)
  Shape { corners, width: F64(width), height: F64(height), padding: rounded_up(case.margin) }
}

// The small addition keeps a float that's meant to be on the grid from losing a whole step.
pub fn rounded_down(y: F64) -> F64 { (y * 1024.0 + 1e-5).floor() / 1024.0 }

pub fn rounded_up(measurement: F64) -> F64 { (measurement * 1024.0).ceil() / 1024.0 }

// Returns where a rectangle between top and bottom can be, if it keeps the padding from every side,
// and the spare distance as well from those that are slanted or curved.
pub fn Shape.room(self, top: F64, bottom: F64, spare: F64) -> Room {
  if not @corners.is_empty() {
    return room_in_polygon(@corners, top, bottom, @padding, spare)
  }

  (a, b) = (@width / 2.0, @height / 2.0)
  half = half_room_in_ellipse(a, b, max(b - top, bottom - b), @padding + spare)
  Room { left: a - half, right: a + half }
}

fn room_in_polygon(corners: [(F64, F64)], top: F64, bottom: F64, padding: F64, spare: F64) -> Room {
  var left = -F64.infinity(), right = F64.infinity()
  for i, (ax, ay) in corners {
    (bx, by) = corners[(i + 1) % corners.size]
    if ay == by {
      distance = if bx > ax { top - ay } else { ay - bottom }
      if distance < padding { return Room { left: 1.0, right: 0.0 } }
      continue
    }

    inset = if ax == bx { padding } else { (padding + spare) * length((bx - ax) / (by - ay), 1.0) }
    for y in [top, bottom] {
      x = ax + (bx - ax) * (y - ay) / (by - ay)
      if by > ay { right = min(right, x - inset) } else { left = max(left, x + inset) }
    }
  }

  Room { left, right }
}

// A point has to keep its distance from every tangent, and this closes in on the one that stops it
// first. If it missed that one, the model would find too much room, and never too little.
fn half_room_in_ellipse(a: F64, b: F64, y: F64, distance: F64) -> F64 {
  if y + distance > b { return -1.0 }

  // A tangent has the normal (1 - turn, turn), so it goes from upright to level.
  var turn = 0.0, step = 0.5
  for _ in 0..40 {
    (across, down) = (1.0 - turn - step, turn + step)
    touches_at = b * b * down / length(a * across, b * down)
    if touches_at - distance * down / length(across, down) < y { turn = down }
    step /= 2.0
  }

  across = 1.0 - turn
  (length(a * across, b * turn) - distance * length(across, turn) - y * turn) / across
}

fn length(x: F64, y: F64) -> F64 { (x * x + y * y).sqrt() }

// The first and the last y at which the outline is widest.
pub fn Shape.widest(self) -> (F64, F64) {
  if @corners.is_empty() { return (@height / 2.0, @height / 2.0) }
  var most = 0.0
  for (_, y) in @corners { most = max(most, @slice(y).width()) }
  levels = @corners.map(corner => corner.1).sorted_by(y => y)
  widest = levels.filter(y => @slice(y).width() > most - 1e-7)
  (widest[0], widest[widest.size - 1])
}

// Each y that NOTES.md says offsets are counted from.
pub fn Shape.origins(self, case: Case) -> List<F64> {
  (first, last) = @widest()
  if last == 0.0 { return [@padding] }
  if first == @height { return [@height - @padding] }

  var found = List<F64>()
  if case.sizing is :height(_) { found.push(@height / 2.0) }
  if first == 0.0 and last < @height { found.push(@padding) }
  if first > 0.0 and last == @height { found.push(@height - @padding) }
  if found.is_empty() { [rounded_down((first + last) / 2.0)] } else { found }
}

// Where a polygon's sides are at this height.
pub fn Shape.slice(self, y: F64) -> Room { room_in_polygon(@corners, y, y, 0.0, 0.0) }
