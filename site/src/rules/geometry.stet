// Points and rectangles, in a mockup's own pixels.

pub data Point { x: Int, y: Int }

pub data Rect { x: Int, y: Int, width: Int, height: Int } where width >= 0 and height >= 0

// The rectangle that has these two opposite corners, whichever way round they are.
pub fn Rect.between(a: Point, b: Point) -> Rect {
  claim result.has(a) and result.has(b)
  claim [a.x, b.x].has(result.x) and [a.x, b.x].has(result.right())
  claim [a.y, b.y].has(result.y) and [a.y, b.y].has(result.bottom())

  Rect { x: min(a.x, b.x), y: min(a.y, b.y), width: (a.x - b.x).abs(), height: (a.y - b.y).abs() }
}

pub fn Rect.right(self) -> Int { @x + @width }

pub fn Rect.bottom(self) -> Int { @y + @height }

pub fn Rect.area(self) -> Int { @width * @height }

fn Rect.far_corner(self) -> Point { Point { x: @right(), y: @bottom() } }

pub fn Rect.has(self, point: Point) -> Bool {
  @x <= point.x <= @right() and @y <= point.y <= @bottom()
}

// Whether no part of `inner` sticks out. Its edges may touch this one's.
pub fn Rect.encloses(self, inner: Rect) -> Bool {
  claim result == (@has(Point { x: inner.x, y: inner.y }) and @has(inner.far_corner()))
  claim if result {
    every point: Point {
      if inner.has(point) { @has(point) }
    }
  }

  @x <= inner.x and inner.right() <= @right() and @y <= inner.y and inner.bottom() <= @bottom()
}

// A pixel is known by its top left corner.
spec fn Rect.covers(self, pixel: Point) -> Bool {
  @x <= pixel.x < @x + @width and @y <= pixel.y < @y + @height
}

pub fn Rect.overlaps(self, other: Rect) -> Bool {
  // Two rectangles overlap just when they have a pixel in common, so edges that touch don't count.
  claim if @width > 0 and @height > 0 and other.width > 0 and other.height > 0 {
    result == any pixel: Point { @covers(pixel) and other.covers(pixel) }
  }

  spec corner = Point { x: max(@x, other.x), y: max(@y, other.y) }
  prove if @covers(corner) and other.covers(corner) {
    any pixel: Point { @covers(pixel) and other.covers(pixel) }
  }

  @x < other.right() and other.x < @right() and @y < other.bottom() and other.y < @bottom()
}

pub fn Rect.area_shared_with(self, other: Rect) -> Int {
  claim result
    == max(0, min(@x + @width, other.x + other.width) - max(@x, other.x))
      * max(0, min(@y + @height, other.y + other.height) - max(@y, other.y))
  claim result == @region().area_shared_with(other.region())

  if not @overlaps(other) { return 0 }
  across = min(@right(), other.right()) - max(@x, other.x)
  down = min(@bottom(), other.bottom()) - max(@y, other.y)
  across * down
}

// A rectangle for claims to work with, whose edges can't overflow.
pub spec data Region { left: Int, top: Int, right: Int, bottom: Int }

pub spec fn Rect.region(self) -> Region {
  Region { left: @x, top: @y, right: @x + @width, bottom: @y + @height }
}

pub spec fn Region.overlaps(self, other: Region) -> Bool {
  max(@left, other.left) < min(@right, other.right)
    and max(@top, other.top) < min(@bottom, other.bottom)
}

pub spec fn Region.area_shared_with(self, other: Region) -> Int {
  claim result >= 0 and (result > 0) == @overlaps(other)

  max(0, min(@right, other.right) - max(@left, other.left))
    * max(0, min(@bottom, other.bottom) - max(@top, other.top))
}
