// An outline at its final size, for drawing it and for attaching connectors.
import ./figure { Figure }
import ./polygon { Polygon }
import ./ticks { Frame }

pub data Point { x: F64, y: F64 }

// The center is that of the outline's area. The middle of the bounding box wouldn't do, since it's
// on a right triangle's longest side.
pub type Border =
  | ellipse(center: Point, radius_x: F64, radius_y: F64)
  | polygon(center: Point, corners: List<Point>)  // The corners go clockwise.

// Where connectors meet the outline if they go straight up, right, down or left from its center.
pub data Connectors { top: Point, right: Point, bottom: Point, left: Point }

pub fn of(shape: Figure, frame: Frame) -> Border {
  (width, height) = (F64(frame.width), F64(frame.height))
  match shape {
    :ellipse => :ellipse(Point { x: width / 2.0, y: height / 2.0 }, width / 2.0, height / 2.0)
    :polygon(grid) => {
      (across, down) = centroid(grid)
      corners = grid.corners.map(corner => Point {
        x: F64(corner.x) * width / F64(grid.width),
        y: F64(corner.y) * height / F64(grid.height),
      })

      :polygon(Point { x: across * width, y: down * height }, corners)
    }
  }
}

// Returns the center of the area, as fractions of the width and the height.
fn centroid(grid: Polygon) -> (F64, F64) {
  var total: i128 = 0, x: i128 = 0, y: i128 = 0
  for at, from in grid.corners {
    to = grid.corner_after(at)
    weight = i128(from.x * to.y - to.x * from.y)
    total += 3 * weight
    x += weight * (from.x + to.x)
    y += weight * (from.y + to.y)
  }

  (F64(x) / F64(total * grid.width), F64(y) / F64(total * grid.height))
}

pub fn Border.center(self) -> Point {
  match self {
    :ellipse(center, _, _) | :polygon(center, _) => center
  }
}

// Returns where a ray from the center through the target meets the outline. Returns none if the
// target is the center itself, or isn't finite.
pub fn Border.connector_toward(self, target: Point) -> Point? {
  (dx, dy) = (target.x - @center().x, target.y - @center().y)
  longer = max(dx.abs(), dy.abs())
  if not (dx.is_finite() and dy.is_finite()) or longer == 0.0 { return none }
  @exit(dx / longer, dy / longer)
}

pub fn connectors(border: Border) -> Connectors {
  Connectors {
    top: border.exit(0.0, -1.0),
    right: border.exit(1.0, 0.0),
    bottom: border.exit(0.0, 1.0),
    left: border.exit(-1.0, 0.0),
  }
}

// Returns where a ray from the center leaves the outline.
fn Border.exit(self, dx: F64, dy: F64) -> Point {
  steps = match self {
    :ellipse(_, a, b) => a * b / (dx * b).hypot(dy * a)
    :polygon(center, corners) => {
      var nearest = F64.infinity()
      for at, from in corners {
        to = corners[(at + 1) % corners.size]
        (normal_x, normal_y) = (to.y - from.y, from.x - to.x)
        gap = (from.x - center.x) * normal_x + (from.y - center.y) * normal_y
        speed = dx * normal_x + dy * normal_y
        if speed > 0.0 { nearest = min(nearest, gap / speed) }
      }

      nearest
    }
  }

  Point { x: @center().x + steps * dx, y: @center().y + steps * dy }
}
