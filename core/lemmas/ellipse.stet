part of ellipse

// Each of the ellipses that the module's first comment describes keeps the padding's distance.
proof fn inner_ellipse_is_clear(
  a: Int,
  b: Int,
  p: Int,
  h: Int,
  slack: Int,
  half_x: Int,
  half_y: Int,
) {
  require p >= 0, h > 0, a * a > p * h, b * b > p * h
  require (slack + half_y * half_y) * h <= (b * b - p * h) * (h - p)
  require half_x * half_x * (b * b - p * h) <= (a * a - p * h) * slack
  claim is_box_clear(a, b, p, half_x, half_y)

  across = a * a - p * h
  down = b * b - p * h
  mul_monotonic(half_x * half_x * down, across * slack, h)
  prove every x in -half_x..=half_x {
    every y in -half_y..=half_y { is_disc_inside(a, b, p, x, y) }
  } by {
    square_grows(x, half_x, down * h)
    square_grows(y, half_y, across * h)
    disc_is_inside(a, b, p, h, across, down, x, y)
  }
}

proof fn disc_is_in_box(a: Ticks, b: Ticks, p: Ticks, x: Ticks, y: Ticks) {
  require a > 0, b > 0, is_disc_inside(a, b, p, x, y)
  claim x + p <= a and y + p <= b

  point_is_in_box(a, b, x + p, y)
  point_is_in_box(a, b, x, y + p)
}

proof fn point_is_in_box(a: Int, b: Int, x: Int, y: Int) {
  require a > 0, b > 0, x >= 0, y >= 0, is_inside(a, b, x, y)
  claim x <= a and y <= b
}

proof fn square_grows(x: Int, most: Int, factor: Int) {
  require -most <= x <= most, factor >= 0
  claim x * x * factor <= most * most * factor
}

proof fn disc_is_inside(a: Int, b: Int, p: Int, h: Int, across: Int, down: Int, x: Int, y: Int) {
  require p >= 0, h > 0, across == a * a - p * h, down == b * b - p * h, across > 0, down > 0
  require (x * x * down + y * y * across) * h <= across * down * (h - p)
  claim is_disc_inside(a, b, p, x, y)

  prove every dx: Int {
    every dy: Int {
      if dx * dx + dy * dy <= p * p { is_inside(a, b, x + dx, y + dy) }
    }
  } by {
    moved_point_is_inside(a, b, p, h, across, down, x, y, dx, dy)
  }
}

proof fn moved_point_is_inside(
  a: Int,
  b: Int,
  p: Int,
  h: Int,
  across: Int,
  down: Int,
  x: Int,
  y: Int,
  dx: Int,
  dy: Int,
) {
  require p >= 0, h > 0, across == a * a - p * h, down == b * b - p * h, across > 0, down > 0
  require (x * x * down + y * y * across) * h <= across * down * (h - p)
  require dx * dx + dy * dy <= p * p
  claim is_inside(a, b, x + dx, y + dy)

  if p == 0 {
    prove dx == 0 and dy == 0
    return
  }

  s = p * h
  bound_x = x * x * s + dx * dx * across
  bound_y = y * y * s + dy * dy * down
  prove bound_x * down + bound_y * across <= across * down * s

  cauchy_schwarz(x, dx, across, s)
  cauchy_schwarz(y, dy, down, s)
  add_fractions(
    (x + dx) * (x + dx),
    a * a,
    bound_x,
    across,
    (y + dy) * (y + dy),
    b * b,
    bound_y,
    down,
    s,
  )
}

// (x + d)² / (m + s) <= x² / m + d² / s
proof fn cauchy_schwarz(x: Int, d: Int, m: Int, s: Int) {
  claim (x + d) * (x + d) * m * s <= (m + s) * (x * x * s + d * d * m)
}

// If x / a <= u / ms and y / b <= v / ns, and those bounds add up to at most 1, then
// x / a + y / b <= 1.
proof fn add_fractions(x: Int, a: Int, u: Int, m: Int, y: Int, b: Int, v: Int, n: Int, s: Int) {
  require a > 0, b > 0, m > 0, n > 0, s > 0
  require x * m * s <= a * u, y * n * s <= b * v, u * n + v * m <= m * n * s
  claim x * b + y * a <= a * b

  mul_monotonic(u * n + v * m, m * n * s, a * b)
}

proof fn cancel(x: Int, y: Int, factor: Int) {
  require factor > 0, x * factor <= y * factor
  claim x <= y
}
