// The toy as it's built, worked out from its angles in F64. It shares no code with the program, and
// closes in on each extreme instead of allowing for what happens between samples.
import math { tau }
import vectors { Vec2, vec2 }
import ./linkage { Linkage }
import ./scraping { between }

pub data Toy { rods: Linkage, tilt_degrees: F64, wood: Int = 14 }

fn arm(tenths: Int, angle: F64) -> Vec2<F64> {
  vec2(angle.cos(), angle.sin()) * (F64(tenths) / 10.0)
}

// The axle, pivot, pin, knee and foot, with the crank `angle` from the frame.
pub fn Toy.joints(self, angle: F64) -> [Vec2<F64>; 5] {
  tilt = @tilt_degrees.to_radians()
  (pivot, pin) = (arm(@rods.frame, tilt), arm(@rods.crank, tilt + angle))
  (coupler, rocker, reach) = (F64(@rods.coupler), F64(@rods.rocker), 10.0 * (pivot - pin).length())
  opening = ((coupler * coupler + reach * reach - rocker * rocker) / (2.0 * coupler * reach)).acos()
  heading = (pivot.y - pin.y).atan2(pivot.x - pin.x)
    + if @rods.knee_side is :left { opening } else { -opening }
  foot = pin + arm(@rods.foot_along, heading) + arm(@rods.foot_across, heading + tau / 4.0)
  [vec2(0.0, 0.0), pivot, pin, pin + arm(@rods.coupler, heading), foot]
}

pub fn Toy.width(self) -> F64 { @reach(vec2(1.0, 0.0)) + @reach(vec2(-1.0, 0.0)) }

pub fn Toy.height(self) -> F64 { @reach(vec2(0.0, 1.0)) + @reach(vec2(0.0, -1.0)) }

fn Toy.reach(self, way: Vec2<F64>) -> F64 {
  var farthest = -F64.infinity()
  for joint in 0..5 {
    farthest = max(farthest, highest(tau, angle => @joints(angle)[joint].dot(way)))
  }

  farthest + F64(@wood) / 2.0
}

// The least gap between the pin's dowel and the rocker, or the pivot's dowel and the crank.
pub fn Toy.dowel_gap(self) -> F64 {
  nearest = -highest(tau, angle => {
    [axle, pivot, pin, knee, _] = @joints(angle)
    -min(distance_to_rod(pin, pivot, knee), distance_to_rod(pivot, axle, pin))
  })

  nearest - F64(@wood) / 2.0 - 2.0
}

// Each part's holes, as positions in `joints`.
table Part | holes: List<Int> {
  frame    | [0, 1]
  crank    | [0, 2]
  rocker   | [1, 3]
  leg      | [2, 3, 4]
}

// The least gap between any dowel and any part that it passes, on a toy that's put together by the
// steps in `words`. A dowel runs through every layer, unless they say to trim it.
pub fn Toy.gap_by_steps(self, words: Str) -> F64 {
  names = between(words, "Stack the ", " from back to front").replace(" and", ",")
  layers = names.split_text(", ").map(name => Part.from_name(name) else panic("no {name}"))
  is_trimmed = words.contains("Trim each dowel flush")
  var nearest = F64.infinity()
  for dowel in 0..4 {
    for layer, part in layers {
      // The axle may stick out at the back.
      is_from_behind = dowel == 0 or layers[..layer].any(other => other.holes.has(dowel))
      is_joined_ahead = layers[layer..].any(other => other.holes.has(dowel))
      is_in_layer = not is_trimmed or (is_from_behind and is_joined_ahead)
      if is_in_layer and not part.holes.has(dowel) {
        nearest = min(nearest, @nearest_to_part(dowel, part))
      }
    }
  }

  nearest - F64(@wood) / 2.0 - 2.0
}

fn Toy.nearest_to_part(self, joint: Int, part: Part) -> F64 {
  var nearest = F64.infinity()
  for i, from in part.holes {
    for to in part.holes[..i] {
      nearest = min(nearest, -highest(tau, angle => {
        at = @joints(angle)
        -distance_to_rod(at[joint], at[from], at[to])
      }))
    }
  }

  nearest
}

fn distance_to_rod(point: Vec2<F64>, from: Vec2<F64>, to: Vec2<F64>) -> F64 {
  share = ((point - from).dot(to - from) / (to - from).length_squared()).clamp(0.0, 1.0)
  (point - from - (to - from) * share).length()
}

pub fn Toy.bob(self, legs: Int) -> F64 {
  apart = tau / F64(legs)
  highest(apart, angle => @body_height(angle, legs))
    + highest(apart, angle => -@body_height(angle, legs))
}

// The least height of an axle, pivot, pin or knee above the foot that's lowest at that moment.
pub fn Toy.standing_clearance(self, legs: Int) -> F64 {
  var least = F64.infinity()
  for joint in 0..4 {
    deepest =
      highest(tau / F64(legs), angle => @depth(joint, angle, legs) - @body_height(angle, legs))
    least = min(least, -deepest)
  }

  least
}

fn Toy.body_height(self, angle: F64, legs: Int) -> F64 { @depth(4, angle, legs) }

// How far below the axle a joint is, on the leg where it's lowest.
fn Toy.depth(self, joint: Int, angle: F64, legs: Int) -> F64 {
  var depth = -F64.infinity()
  for leg in 0..legs {
    depth = max(depth, -@joints(angle + tau * F64(leg) / F64(legs))[joint].y)
  }

  depth
}

const steps = 120

fn highest(period: F64, value: fn(F64) -> F64) -> F64 {
  step = period / F64(steps)
  rough = List.filled_by(steps, i => value(F64(i) * step))
  var best = rough.max() else panic("there are steps")
  for i, middle in rough {
    if middle <= rough[(i + 1) % steps] or middle < rough[(i + steps - 1) % steps] { continue }

    var angle = F64(i) * step, peak = middle
    for halvings in 1..=20 {
      for near in [-step, step].map(side => angle + side / F64(1 << halvings)) {
        found = value(near)
        if found > peak { (angle, peak) = (near, found) }
      }
    }

    best = max(best, peak)
  }

  best
}
