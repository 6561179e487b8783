// How much room a row has in an ellipse.
//
// An ellipse that's moved inward by a padding p is no longer an ellipse. But with radii a and b, it
// is the union of these ellipses, one for each h from the smaller radius to the larger:
//
//   x² / (a² - ph) + y² / (b² - ph) <= 1 - p / h
//
// Floats choose h, and exact arithmetic does the rest. So a poor choice could waste room, but
// couldn't let a line stick out.
import ./ticks { Frame, Span, Ticks, per_unit }

part lemmas/ellipse

// Returns the room between top and bottom, or none if there isn't any.
pub fn span(frame: Frame, top: Ticks, bottom: Ticks) -> Span? {
  claim if result is some(found) {
    frame.has_within_padding(found.left, found.right, top, bottom)
  }

  claim if result is some(found) {
    every x in found.left..=found.right {
      every y in top..=bottom { is_clear(frame, x, y) }
    }
  }

  a = frame.width * per_unit / 2
  b = frame.height * per_unit / 2
  farthest = max((top - b).abs(), (bottom - b).abs())
  half =
    try half_width(a, b, frame.padding, farthest, tangent_distance(a, b, frame.padding, farthest))
  proof disc_is_in_box(a, b, frame.padding, half, farthest)
  Span { left: a - half, right: a + half }
}

// Solves the equation above for x, rounding down.
fn half_width(a: Ticks, b: Ticks, padding: Ticks, y: Ticks, h: Ticks) -> Int? {
  require h > 0
  claim if result is some(x) { 0 <= x <= a and is_box_clear(a, b, padding, x, y) }

  across = a * a - padding * h
  down = b * b - padding * h
  if across <= 0 or down <= 0 { return none }
  slack = down - y * y + (-i128(padding) * down).floor_div(h)
  if slack < 0 { return none }
  proof mul_monotonic(slack, down, across)
  prove across * slack / down <= across
  x = Int(across * slack / down).isqrt()
  prove x <= a by { cancel(x * x, across, down) }

  proof inner_ellipse_is_clear(a, b, padding, h, slack, x, y)
  x
}

// Returns the h whose ellipse is widest at y. It's the distance from the center to the tangent that
// a circle of the padding touches, when it's pushed sideways as far as it goes.
fn tangent_distance(a: Ticks, b: Ticks, padding: Ticks, y: Ticks) -> Ticks {
  minor_radius = min(a, b)
  if padding == 0 { return minor_radius }
  (a_squared, b_squared) = (F64(a * a), F64(b * b))
  minor_radius + (a - b).abs().partition_point(step => {
    h = F64(minor_radius + step + 1)
    sine = ((a_squared - h * h) / (a_squared - b_squared)).sqrt()
    circle_y = sine * (b_squared / h - F64(padding))
    if a > b { circle_y > F64(y) } else { circle_y < F64(y) }
  })
}

// Everything within the padding of this point is in the ellipse that fills the frame.
pub spec fn is_clear(frame: Frame, x: Int, y: Int) -> Bool {
  a = frame.width * per_unit / 2
  b = frame.height * per_unit / 2
  is_disc_inside(a, b, frame.padding, x - a, y - b)
}

// From here on, points are measured from the center.
spec fn is_box_clear(a: Int, b: Int, padding: Int, half_x: Int, half_y: Int) -> Bool {
  every x in -half_x..=half_x {
    every y in -half_y..=half_y { is_disc_inside(a, b, padding, x, y) }
  }
}

pub spec fn is_disc_inside(a: Int, b: Int, radius: Int, x: Int, y: Int) -> Bool {
  opaque

  every dx: Int {
    every dy: Int {
      if dx * dx + dy * dy <= radius * radius { is_inside(a, b, x + dx, y + dy) }
    }
  }
}

pub spec fn is_inside(a: Int, b: Int, x: Int, y: Int) -> Bool {
  opaque

  x * x * b * b + y * y * a * a <= a * a * b * b
}
