// Points, lines and convex outlines. They're all in whole numbers, so no answer depends on
// rounding.
import ./plane { are_separated, divides, is_convex, is_outside, offset, shuts_out }

pub const units_per_meter = 20

// The field is a few hundred units across. This range is only here to keep products small.
pub type Coordinate = Int where -10_000 <= it <= 10_000

// As on the screen, x runs to the right and y runs down.
pub data Point { x: Coordinate, y: Coordinate }

pub fn Point.new(x: Coordinate, y: Coordinate) -> Point {
  claim result.x == x and result.y == y

  Point { x, y }
}

pub fn distance_squared(a: Point, b: Point) -> Int {
  (a.x - b.x) * (a.x - b.x) + (a.y - b.y) * (a.y - b.y)
}

pub data Line { from: Point, to: Point }

// This is positive for a point to the right of the line, negative to its left, and zero on it.
pub fn Line.side(self, point: Point) -> Int {
  claim result == offset(self, point)

  (@to.x - @from.x) * (point.y - @from.y) - (@to.y - @from.y) * (point.x - @from.x)
}

fn Line.has_between(self, a: Point, b: Point) -> Bool { (@side(a) > 0) != (@side(b) > 0) }

// Whether two lines cross between their ends. Neither may have an end on the other.
pub fn Line.crosses(self, other: Line) -> Bool {
  claim if plane.are_askew(self, other) { result == plane.cut_across(self, other) }

  @has_between(other.from, other.to) and other.has_between(@from, @to)
}

// Whether one group of points is all on the line's right, and the other all on its left. Either
// may touch it.
fn Line.separates(self, right: [Point], left: [Point]) -> Bool {
  claim result == divides(self, right, left)

  @from != @to and left.all(point => @side(point) <= 0) and right.all(point => @side(point) >= 0)
}

// Whether the line keeps out of the box and off its edge, though it may start on that edge.
pub fn Line.misses_box(self, low: Point, high: Point) -> Bool {
  require low.x <= high.x and low.y <= high.y
  claim result == not plane.meets_box(self, low, high)

  if (@from.x <= low.x and @to.x < low.x) or (@from.x >= high.x and @to.x > high.x) { return true }
  if (@from.y <= low.y and @to.y < low.y) or (@from.y >= high.y and @to.y > high.y) { return true }
  proof plane.box_is_met_or_passed(self, low, high)
  sides = [@side(low), @side(Point(high.x, low.y)), @side(high), @side(Point(low.x, high.y))]
  sides.all(side => side > 0) or sides.all(side => side < 0)
}

// A convex shape, with its corners in clockwise order. It may be just a line, with two corners.
pub type Outline {
  pub readonly corners: List<Point>,
  pub readonly low: Point,
  pub readonly high: Point,
}
  claim is_convex(@corners)
  // `low` and `high` span the smallest box that holds it.
  claim every corner in @corners {
    @low.x <= corner.x <= @high.x and @low.y <= corner.y <= @high.y
  }
  claim @corners.any(corner => corner.x == @low.x) and @corners.any(corner => corner.x == @high.x)
  claim @corners.any(corner => corner.y == @low.y) and @corners.any(corner => corner.y == @high.y)

pub fn Outline.new(take corners: List<Point>) -> Outline {
  proved require is_convex(corners)
  claim result.corners == old corners

  var low = Point(10_000, 10_000), high = Point(-10_000, -10_000)
  for corner in corners {
    invariant low.x == 10_000 or corners.any(it => it.x == low.x)
    invariant low.y == 10_000 or corners.any(it => it.y == low.y)
    invariant high.x == -10_000 or corners.any(it => it.x == high.x)
    invariant high.y == -10_000 or corners.any(it => it.y == high.y)

    low = Point(min(low.x, corner.x), min(low.y, corner.y))
    high = Point(max(high.x, corner.x), max(high.y, corner.y))
  }

  Outline { corners, low, high }
}

pub fn Line.outline(self) -> Outline {
  require @from != @to

  Outline {
    corners: [@from, @to],
    low: Point(min(@from.x, @to.x), min(@from.y, @to.y)),
    high: Point(max(@from.x, @to.x), max(@from.y, @to.y)),
  }
}

pub fn square(center: Point, radius: Int) -> Outline {
  require radius > 0

  (left, right) = (center.x - radius, center.x + radius)
  (top, bottom) = (center.y - radius, center.y + radius)
  Outline([Point(left, top), Point(right, top), Point(right, bottom), Point(left, bottom)])
}

pub fn rectangle(low: Point, high: Point) -> Outline {
  require low.x < high.x and low.y < high.y

  Outline { corners: [low, Point(high.x, low.y), high, Point(low.x, high.y)], low, high }
}

pub fn Outline.center(self) -> Point {
  claim ((result.x - @low.x) - (@high.x - result.x)).abs() <= 1
  claim ((result.y - @low.y) - (@high.y - result.y)).abs() <= 1

  Point((@low.x + @high.x) / 2, (@low.y + @high.y) / 2)
}

// The wall that runs clockwise from the corner at `index`.
fn Outline.wall(self, index: Size) -> Line {
  require index < @corners.size

  next = if index + 1 == @corners.size { 0 } else { index + 1 }
  Line { from: @corners[index], to: @corners[next] }
}

// Whether the point is inside the outline or on its edge.
pub fn Outline.covers(self, point: Point) -> Bool {
  claim if @corners.size > 2 { result == not is_outside(point, @corners) }

  proof plane.walls_shut_out(point, @corners)
  proof box_shuts_out(self, point)
  if not (@low.x <= point.x <= @high.x and @low.y <= point.y <= @high.y) { return false }
  for index in 0..@corners.size {
    if @wall(index).side(point) < 0 { return false }
  }

  true
}

proof fn box_shuts_out(outline: Outline, point: Point) {
  spec (corners, low, high) = (outline.corners, outline.low, outline.high)
  claim (low.x <= point.x <= high.x and low.y <= point.y <= high.y) or is_outside(point, corners)

  left = Line { from: Point(low.x, 1), to: Point(low.x, 0) }
  right = Line { from: Point(high.x, 0), to: Point(high.x, 1) }
  top = Line { from: Point(0, low.y), to: Point(1, low.y) }
  bottom = Line { from: Point(1, high.y), to: Point(0, high.y) }
  prove point.x >= low.x or shuts_out(left, point, corners)
  prove point.x <= high.x or shuts_out(right, point, corners)
  prove point.y >= low.y or shuts_out(top, point, corners)
  prove point.y <= high.y or shuts_out(bottom, point, corners)
}

// Points that are all beyond one side of the outline's box are separate from it.
pub proof fn box_separates(outline: Outline, points: [Point]) {
  spec (corners, low, high) = (outline.corners, outline.low, outline.high)

  require (every point in points { point.x <= low.x })
    or (every point in points { point.x >= high.x })
    or (every point in points { point.y <= low.y })
    or every point in points { point.y >= high.y }

  claim are_separated(corners, points)

  left = Line { from: Point(low.x, 1), to: Point(low.x, 0) }
  right = Line { from: Point(high.x, 0), to: Point(high.x, 1) }
  top = Line { from: Point(0, low.y), to: Point(1, low.y) }
  bottom = Line { from: Point(1, high.y), to: Point(0, high.y) }
  prove if points.all(point => point.x <= low.x) { divides(left, corners, points) }
  prove if points.all(point => point.x >= high.x) { divides(right, corners, points) }
  prove if points.all(point => point.y <= low.y) { divides(top, corners, points) }
  prove if points.all(point => point.y >= high.y) { divides(bottom, corners, points) }
}

// Whether neither outline reaches inside the other. They may touch.
pub fn Outline.is_clear_of(self, other: Outline) -> Bool {
  claim result == are_separated(@corners, other.corners)

  proof plane.walls_are_enough(@corners, other.corners)

  // Most pairs are far apart, and the first two tests settle those quickly.
  @ends_before(other) or other.ends_before(self) or @walls_off(other) or other.walls_off(self)
}

fn Outline.ends_before(self, other: Outline) -> Bool {
  claim if result {
    any line: Line { divides(line, @corners, other.corners) }
  }

  spec right_edge = Line { from: Point(@high.x, 0), to: Point(@high.x, 1) }
  spec bottom_edge = Line { from: Point(1, @high.y), to: Point(0, @high.y) }
  prove if @high.x <= other.low.x { divides(right_edge, @corners, other.corners) }
  prove if @high.y <= other.low.y { divides(bottom_edge, @corners, other.corners) }
  @high.x <= other.low.x or @high.y <= other.low.y
}

fn Outline.walls_off(self, other: Outline) -> Bool {
  claim result == plane.has_dividing_wall(@corners, other.corners)

  for index in 0..@corners.size {
    if @wall(index).separates(@corners, other.corners) { return true }
  }

  false
}
