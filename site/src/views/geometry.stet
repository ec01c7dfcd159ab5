// Points and curves for the drawings.

pub data Point { x: F64, y: F64 }

// An angle of zero is straight down the screen.
pub fn Point.toward(self, angle: F64, distance: F64) -> Point {
  Point { x: @x + distance * angle.sin(), y: @y + distance * angle.cos() }
}

pub fn Point.written(self) -> Text { "{@x.to_fixed(1)} {@y.to_fixed(1)}" }

// An SVG path that bows to one side, as a ball's flight does.
pub fn curve(from: Point, to: Point) -> Text {
  bow = Point {
    x: (from.x + to.x) / 2.0 - (to.y - from.y) * 0.12,
    y: (from.y + to.y) / 2.0 + (to.x - from.x) * 0.12,
  }

  "M{from.written()}Q{bow.written()} {to.written()}"
}

expect curve(Point { x: 0.0, y: 100.0 }, Point { x: 0.0, y: 0.0 }) == "M0.0 100.0Q12.0 50.0 0.0 0.0"
