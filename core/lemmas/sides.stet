part of sides

spec fn allows(fence: Fence, x: Int, y: Int) -> Bool {
  opaque

  fence.normal_x * x + fence.normal_y * y <= fence.limit
}

spec fn allows_box(fence: Fence, left: Int, right: Int, top: Int, bottom: Int) -> Bool {
  every x in left..=right {
    every y in top..=bottom { allows(fence, x, y) }
  }
}

spec fn guards_side(fence: Fence, shape: Polygon, frame: Frame, from: Corner, to: Corner) -> Bool {
  every x: Int {
    every y: Int {
      if allows(fence, x, y) { clears_side(shape, frame, from, to, x, y) }
    }
  }
}

proof fn fence_guards_side(
  fence: Fence,
  length: Int,
  shape: Polygon,
  frame: Frame,
  from: Corner,
  to: Corner,
) {
  require fence.normal_x == (to.y - from.y) * frame.height * shape.width
  require fence.normal_y == (from.x - to.x) * frame.width * shape.height
  require length >= 0
  require length * length >= fence.normal_x * fence.normal_x + fence.normal_y * fence.normal_y
  require fence.limit + length * frame.padding
    == (from.x * to.y - from.y * to.x) * frame.width * frame.height * per_unit
  claim guards_side(fence, shape, frame, from, to)

  prove every x: Int {
    every y: Int {
      every dx: Int {
        every dy: Int {
          if allows(fence, x, y) and dx * dx + dy * dy <= frame.padding * frame.padding {
            is_inside(shape, frame, from, to, x + dx, y + dy)
          }
        }
      }
    }
  } by {
    dot_product_is_bounded(fence.normal_x, fence.normal_y, length, dx, dy, frame.padding)
  }
}

// The dot product of (a, b) and (x, y) is at most the product of their lengths.
proof fn dot_product_is_bounded(a: Int, b: Int, m: Int, x: Int, y: Int, n: Int) {
  require m >= 0, n >= 0, a * a + b * b <= m * m, x * x + y * y <= n * n
  claim a * x + b * y <= m * n

  product_grows(a * a + b * b, x * x + y * y, m * m, n * n)
  cross = max(a * y - b * x, b * x - a * y)
  mul_nonnegative(cross, cross)
  mul_nonnegative(m, n)
  product_grows(m * n + 1, m * n + 1, a * x + b * y, a * x + b * y)
}
