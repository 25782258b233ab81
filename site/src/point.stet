// A place in a drawing.

pub data Point { x: F64, y: F64 }

pub fn Point.new(x: F64, y: F64) -> Point { Point { x, y } }

// Angles go clockwise from three o'clock, as they do in SVG.
pub fn Point.polar(radius: F64, degrees: F64) -> Point {
  angle = degrees.to_radians()
  Point(radius * angle.cos(), radius * angle.sin())
}

pub fn Point.plus(self, other: Point) -> Point { Point(@x + other.x, @y + other.y) }

pub fn Point.times(self, factor: F64) -> Point { Point(@x * factor, @y * factor) }

pub fn Point.raised(self, height: F64) -> Point { Point(@x, @y - height) }

pub fn Point.toward(self, other: Point, fraction: F64) -> Point {
  @times(1.0 - fraction).plus(other.times(fraction))
}

pub fn Point.svg(self) -> Text { "{@x.to_fixed(1)} {@y.to_fixed(1)}" }

pub fn line(points: [Point]) -> Text { "M" + points.map(point => point.svg()).join("L") }

pub fn polygon(points: [Point]) -> Text { line(points) + "Z" }
