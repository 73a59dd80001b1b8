// Where a linkage's joints are as its crank turns. The axle is at (0, 0), with the pivot to its
// right.
part proofs/motion

import math { tau }
import vectors { Vec2, vec2 }
import ./linkage { Linkage, Side }
import ./stride { Point }

pub const angle_count = 64

// A step of length 1, give or take rounding.
pub type Direction = Point
  where (it.length_squared() - 1.0).abs() <= 5e-7 and it.x.abs() <= 1.0 and it.y.abs() <= 1.0

// Each direction below the frame is exactly the mirror image of one above it.
type Directions = List<Direction>
  where it.size == angle_count and every step in 1..angle_count / 2 {
    it[angle_count - step].x.bits() == it[step].x.bits()
      and it[angle_count - step].y.bits() == (-it[step].y).bits()
  }

// The crank's direction at each angle that the search tries, going counterclockwise.
pub const crank_directions: Directions = List.filled_by(angle_count, step => {
  nearer_way = if step <= angle_count / 2 { step } else { step - angle_count }
  crank_direction(F64(nearer_way) / F64(angle_count))
})

pub data Pose { axle: Point, pivot: Point, pin: Point, knee: Point, foot: Point }

pub fn crank_direction(turns: F64) -> Direction {
  vec2((tau * turns).cos(), (tau * turns).sin()).to_f32()
}

pub inline fn millimeters(tenths: Int) -> F32 { F32(tenths) / 10.0 }

// The two joints are `tenths` apart, to within 0.05 mm. That's false if either has a NaN.
pub spec fn is_rod(from: Point, to: Point, tenths: Int) -> Bool {
  length = F32(tenths) / 10.0
  ((to - from).length_squared() - length * length).abs() <= 0.09 * length
}

pub spec fn is_within(point: Point, limit: F32) -> Bool {
  point.x.abs() <= limit and point.y.abs() <= limit
}

spec fn step_between(from: Point, to: Point) -> Vec2<F64> { to.to_f64() - from.to_f64() }

// The claims are about the floats that are worked out, rounding and all, wherever the crank points.
pub inline fn pose(linkage: Linkage, direction: Direction) -> Pose {
  claim never panics

  // Nothing is a NaN or an infinity, so no root was negative.
  claim is_within(result.pin, 161.0) and is_within(result.knee, 400.0)
  claim is_within(result.foot, 3200.0)

  // The linkage closes.
  claim is_rod(result.axle, result.pivot, linkage.frame)
  claim is_rod(result.axle, result.pin, linkage.crank)
  claim is_rod(result.pin, result.knee, linkage.coupler)
  claim is_rod(result.pivot, result.knee, linkage.rocker)

  // The foot is where the leg's shape puts it, to within 0.05 mm along the leg and across it.
  spec to_knee = step_between(result.pin, result.knee)
  spec to_foot = step_between(result.pin, result.foot)
  spec length = F32(linkage.coupler) / 10.0
  claim (to_knee.dot(to_foot) - F64(length * (F32(linkage.foot_along) / 10.0))).abs()
    <= 0.05 * length
  claim (to_knee.cross(to_foot) - F64(length * (F32(linkage.foot_across) / 10.0))).abs()
    <= 0.05 * length

  // The knee is on its own side of the line from the pin to the pivot, and well clear of it. The
  // cross product is the two rods' lengths times the sine of the knee's angle, and sin 30° is 0.5.
  spec area = (result.pivot - result.pin).cross(result.knee - result.pin)
  spec least_area = 0.5 * (F32(linkage.coupler) / 10.0) * (F32(linkage.rocker) / 10.0)
  claim if linkage.knee_side is :left { area >= least_area } else { area <= -least_area }

  coupler = millimeters(linkage.coupler)
  pivot = vec2(millimeters(linkage.frame), 0.0)
  pin = direction * millimeters(linkage.crank)
  proof reach_bends_knee(linkage, direction)
  reach = vec2(pivot.x - pin.x, -pin.y)
  leg = to_crossing(reach, coupler, millimeters(linkage.rocker), linkage.knee_side)
  foot = pin
    + leg * (millimeters(linkage.foot_along) / coupler)
    + leg.perpendicular() * (millimeters(linkage.foot_across) / coupler)

  proof knee_closes(pin, pivot, leg, coupler, millimeters(linkage.rocker))
  proof foot_is_carried(
    pin,
    leg,
    coupler,
    millimeters(linkage.foot_along),
    millimeters(linkage.foot_across),
  )
  Pose { axle: vec2(0.0, 0.0), pivot, pin, knee: pin + leg, foot }
}

// Returns the step from the center of one circle to where it crosses another, whose center is
// `reach` away. `side` picks one of the two crossings.
inline fn to_crossing(reach: Point, near_radius: F32, far_radius: F32, side: Side) -> Point {
  proved require is_within(reach, 321.0)
  proved require is_bent(near_radius, far_radius, reach.length_squared())
  claim is_crossing(result, reach, near_radius, far_radius)
  claim if side is :left {
    reach.cross(result) >= 0.502 * near_radius * far_radius
  } else {
    reach.cross(result) <= -0.502 * near_radius * far_radius
  }

  inverse = 1.0 / reach.length_squared()
  along = 0.5 + 0.5 * (near_radius * near_radius - far_radius * far_radius) * inverse
  root = (near_radius * near_radius * inverse - along * along).sqrt()
  across = if side is :left { root } else { -root }
  proof {
    root_is_real(near_radius, far_radius, reach.length_squared())
    other_side(along, root, near_radius, far_radius, reach.length_squared())
    shares_reach_crossing(reach, along, across, near_radius, far_radius)
  }

  reach * along + reach.perpendicular() * across
}
