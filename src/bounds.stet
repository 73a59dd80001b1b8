import ./stride { Point }

// The smallest upright rectangle around some points.
pub data Bounds { low: Point, high: Point }

pub fn Bounds.new(points: [Point]) -> Bounds {
  require points.size > 0

  var low = points[0], high = points[0]
  for point in points { (low, high) = (low.min(point), high.max(point)) }
  Bounds { low, high }
}

pub fn Bounds.size(self) -> Point { @high - @low }
