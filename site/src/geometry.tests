import ./helpers { named }

test "every point of a tile's star belongs to that tile" {
  for it in tile.all {
    middle = center(it)
    expect tile_under(middle) == it
    for corner in star {
      point = Point { x: middle.x + 0.98 * corner.x, y: middle.y + 0.98 * corner.y }
      expect tile_under(point) == it
      expect 0.0 < point.x < width and 0.0 < point.y < height
    }
  }
}

test "an interval is the same stride wherever it starts" {
  stride = Interval { wholes: 3, halves: 1 }
  for from in tile.all {
    to = from.moved(stride) else continue
    expect (center(to).x - center(from).x).is_near(315.68, 0.01)
    expect (center(to).y - center(from).y).is_near(-18.57, 0.01)
  }
}

// Every other interval is made of these two, so every chord is drawn in one shape.
test "a whole step and a half step are the same strides from every tile" {
  (stride, x, y) =
    each((Interval { wholes: 1 }, 92.85, -37.14), (Interval { halves: 1 }, 37.14, 92.85))
  for from in tile.all {
    to = from.moved(stride) else continue
    expect (center(to).x - center(from).x).is_near(x, 0.01)
    expect (center(to).y - center(from).y).is_near(y, 0.01)
  }
}

expect center(named("C3")).y == center(named("C5")).y
expect tile_under(Point { x: -200.0, y: 300.0 }) is none
expect tile_under(Point { x: F64.nan(), y: F64.infinity() }) is none
