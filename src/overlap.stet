// Leaves out the part of a doodle that was drawn after the pen had been round and passed its start.
import vectors { Vec2 }

// What counts as near, as a share of the whole doodle's longer side.
const nearness = 0.05

// In a doodle whose size is about 1, differences this small are put down to rounding. So a tie, a
// right angle or exactly 5% is still that when it's written in tenths, which floats can't hold.
const rounding = 1e-12

// The doodle as seen from its start, in a unit that makes its size about 1, so that products of
// huge or tiny coordinates stay in range.
type Line { doodle: [Vec2<F64>], low: Vec2<F64>, high: Vec2<F64>, half_unit: F64 }

// A place on a Line, which comes after `points_before` of its points.
type Place { points_before: Size, at: Vec2<F64> }

// Returns whether the doodle ran on.
pub fn trim(edit doodle: List<Vec2<F64>>) -> Bool {
  require doodle.size > 0

  // A doodle is kept whole unless it's said to run on.
  claim result or identical(doodle, old doodle)

  // Only its tail is ever lost: all that comes before its last point is just as it was drawn.
  claim 0 < doodle.size <= (old doodle).size
  claim every i in 0..doodle.size - 1 { identical(doodle[i], (old doodle)[i]) }

  line = Line(doodle)
  end = line.end_of_loop() else return false
  (before, next) = (doodle[end.points_before - 1], doodle[end.points_before])
  if end.at != line.seen(next) {
    // Rounding mustn't take it off a level or upright stroke, where it could become outermost.
    between = doodle[0] + end.at * 2.0 * line.half_unit
    doodle[end.points_before] = between.max(before.min(next)).min(before.max(next))
  }

  doodle.truncate(end.points_before + 1)
  true
}

fn Line.new(doodle: [Vec2<F64>]) -> Line {
  var low = doodle[0], high = doodle[0]
  for point in doodle { (low, high) = (low.min(point), high.max(point)) }

  // Halving comes first, since the distance between two huge numbers could overflow. The unit is a
  // power of two, so that dividing by it doesn't round.
  (_, exponent) = (high / 2.0 - low / 2.0).max_abs_component().frexp()
  half_unit = F64.ldexp(0.5, exponent)
  Line {
    doodle,
    low: seen_from(doodle[0], low, half_unit),
    high: seen_from(doodle[0], high, half_unit),
    half_unit,
  }
}

fn seen_from(start: Vec2<F64>, point: Vec2<F64>, half_unit: F64) -> Vec2<F64> {
  (point / 2.0 - start / 2.0) / half_unit
}

fn Line.seen(self, point: Vec2<F64>) -> Vec2<F64> { seen_from(@doodle[0], point, @half_unit) }

fn Line.is_near(self, distance: F64) -> Bool {
  distance <= nearness * (@high - @low).max_abs_component() + rounding
}

// The index of the point by which the pen has been near all four sides.
fn Line.been_round(self) -> Size {
  sides = [
    @doodle.find_where(point => @is_near(@seen(point).x - @low.x)),
    @doodle.find_where(point => @is_near(@high.x - @seen(point).x)),
    @doodle.find_where(point => @is_near(@seen(point).y - @low.y)),
    @doodle.find_where(point => @is_near(@high.y - @seen(point).y)),
  ]

  var latest = 0
  for index in sides {
    latest = max(latest, index else panic("each side has a point on it"))
  }

  latest
}

// The place that's closest to the start, in the first pass that runs on.
fn Line.end_of_loop(self) -> Place? {
  heading = @seen(try @doodle.first_where(point => not @is_near(@seen(point).length())))
  var closest: Place? = none  // This is none between passes.
  for i in @been_round() + 1..@doodle.size {
    if @closest_before(i) is some(place) and @is_near(place.at.length()) {
      to_beat = closest?.at.length() else F64.infinity()
      if place.at.length() < to_beat - rounding { closest = place }
    }

    if closest is not none and not @is_near(@seen(@doodle[i]).length()) {
      if @seen(@doodle[i]).dot(heading) > rounding { return closest }
      closest = none
    }
  }

  none
}

// Where the stroke that leads to point i is closest to the start. It's none if that's point i
// itself, which counts as part of the next stroke.
fn Line.closest_before(self, i: Size) -> Place? {
  (from, to) = (@seen(@doodle[i - 1]), @seen(@doodle[i]))
  stroke = to - from
  margin = rounding * stroke.length()
  if to.dot(stroke) <= margin { return none }
  if from.dot(stroke) >= -margin { return Place { points_before: i - 1, at: from } }

  across = stroke.perpendicular()
  Place { points_before: i, at: across * from.dot(across) / stroke.length_squared() }
}
